# Confetti on Wet Glue

This is a toy for making a greeting card. You draw in glues that dry at different rates, throw paper
dots at the card, and tip it to see what stuck. Then you can save the picture and print it. It's a
web page that works by mouse, touch or keyboard, and it keeps your cards in the browser.

## Making a card

You need Stet, and Node 22.15 or later. Run this in the project's folder, and open
http://127.0.0.1:8080.

    stet run --watch

A first visit shows a welcome card that's half made, so that there's something to throw at. To make
a speckled heart of your own, follow these steps.

1. Press **New card**, and choose **Blank**.
2. Pick the **Slow** glue and the **Heart** below it, and click the middle of the card. A heart
   appears in blue glue, and the bar under the card says "Slow: 6 throws left".
3. Pick the **Cherry** paper, and click the middle of the heart. A handful of red dots lands, and
   the bar says "Slow: 5 throws left".
4. Press **Tip the card**. The loose dots slide off, and the heart is left.
5. Press **Save**, and then **Download**. The picture is saved as confetti-card.png.

Press `?` for the help, which lists the keys.

## The rules

A *move* is one change to the card: a line of glue, a coat, a throw, a tip, or a stencil that's
laid, slid or lifted. A rule that's marked *(proved)* holds for every card and every move. The
others are only tested, as [a later section](#whats-proved-and-whats-only-tested) explains.

### Glue

- You can draw freehand, or place words, a heart, a star or a ring. Words are written in Latin
  capitals. **Coat** spreads the chosen glue all over, and leaves the same tool in hand.
- A line lays fresh glue of the chosen kind and width on just the uncovered places along it, and a
  coat lays it on every uncovered place. Neither sticks a dot. Each brushes away just the loose dots
  that touch it there, even by a part that hangs over a stencil's edge. *(proved)*
- Quick glue is wet for 1 throw, medium for 3 and slow for 6. Every throw counts, even one that
  misses the card, and no other move dries glue. *(proved)*
- Glue is *exposed* where no stuck dot and no later glue lies on it. Fresh glue can go over dots and
  over other glue. Only the top layer counts, so quick glue that has dried seals slow glue under it.
- A line leaves a faint stain when it dries, and a coat leaves no trace.
- The bar lists only glue that a dot could still stick to, if only by a speck, and if there were no
  stencils. It counts a throw as soon as it's made.

### Throwing and tipping

- Pick a color, or turn on **Mix** and pick several. Click to drop a pinch, a handful or a shower,
  or drag to sweep it along.
- A throw holds only the chosen papers. *(proved)*
- A thrown dot skids in short steps, and sticks at the first where it touches exposed, wet glue and
  no stencil. It sticks nowhere else. It keeps its paper and size, and hides that glue from the dots
  after it. *(proved)*
- A stuck dot never moves, and no move changes or removes one. *(proved)*
- No dot is ever left loose on exposed, wet glue, unless it touches a stencil. *(proved)*
- A dot that doesn't stick lies loose where it stops, even on a stencil. It slides off if its middle
  is past the card's edge, or if the card already holds 12,000 loose dots. Wet glue still catches
  its share on a card that's so heaped.
- Tipping sheds every loose dot and changes nothing else. So stencils stay down, and no dot sticks
  on its way off. *(proved)*

### Stencils

A stencil keeps glue and dots off part of the card, so a Window and a Coat make a filled shape.

- A **Shield** covers just its shape, and a **Window** covers just the rest of the card. A place is
  covered if any stencil covers it. *(proved)* Stencils end at the card's edge.
- A stencil is a heart, a star, a circle, words or a freehand loop, and is placed and sized as a
  glue figure is. The stencils have their own choice of shape and words, apart from the glue's.
- Letters are cut a sixth as thick as they're tall, and never thinner than a Round line.
- A loop is closed by a straight line. All that it fences in is inside, whichever way it went round
  and however often. A gesture that gives no shape on the card makes no move.
- Twelve stencils can be down at once. A thirteenth is refused, and the page says why.
- Laying adds one stencil, up to the limit, and **Lift stencil** takes off the latest. Each takes
  away just the loose dots that touch that stencil, and sticks none. No other move but a slide
  changes the stencils. *(proved)*
- No new glue, and no part of a newly stuck dot, gets under a stencil. *(proved)* So glue that falls
  on a stencil leaves no trace, and seals nothing.
- Glue under a stencil dries as usual. Once it's uncovered, it catches dots if it's still wet.

### Sliding a stencil

With **Slide** in hand, drag anywhere on the card. A preview shows where the stencil will go.

- A slide shifts the latest stencil's whole shape by just the distance from the press to the
  release, even one unit. The stencil keeps its shape, size and kind, and is still the latest. A
  slide sticks no dot, and moves and adds no glue. *(proved)*
- A part of the shape that was off the card can be slid on. A slide works with twelve stencils down.
- Just the loose dots that lie wholly on the stencil ride along, not counting any part that hangs
  over the card's edge. A dot is lost if that takes its middle off the card. *(proved)*
- Any other loose dot stays where it was, even if it overlapped the stencil's edge or was passed
  over. But it's brushed away if the stencil comes down on it, or if it would be left on exposed,
  wet glue and on no stencil. *(proved)*
- A slide changes nothing if no stencil is down, if the drag ends where it began, or if it would
  take the whole shape off the card. *(proved)* Such a drag makes no move.
- Slide is disabled while no stencil is down, but stays in hand if it was.
- The stencil is seen in its new place at once, in Replay too. Dots that are lost hop away from
  where they were.

### Undo and Replay

- Undo restores exactly the earlier card, with its dots, wetness and stencils. *(proved for the last
  four moves or new cards)* It goes back 500 moves.
- Redo reverses any number of undos. *(proved)* So it brings back the very same throw, where one
  that's made again falls differently.
- A card is always exactly what its moves make, however far back it's been undone. So the same moves
  give the same card after a reload, or in another tab. *(proved)*
- The color of the card is a setting, and isn't undone.
- **Replay** shows the card being made again.

### Saving the picture

- The picture is a PNG of 2100 by 1500 pixels. It has dry glue, no loose dots and no stencils,
  whether or not the card has been tipped.
- The Save dialog keeps the picture that it opened with, whatever another tab does meanwhile.
- Every file is checked before it's downloaded, and an empty picture is never handed over.
- When the browser's graphics restart, the table and any open dialog are painted again as they were.
  Until they're back, Download writes nothing, and says that it couldn't make the file.

### Later visits and other tabs

- The present card and the earlier ones outlast a visit, but undone moves don't. After a reload,
  there's nothing to redo, and Undo reaches only to the start of the present card.
- Tabs share one card and one list of earlier cards, so a new card in one tab is a new card in all.
- When another tab starts a blank card or a pattern, Undo or Redo here brings the old card back.
  *(proved until the next move)* After that, look for it under Earlier cards.

### New cards and earlier cards

- **New card** offers a blank card and three patterns. Below them it lists the earlier cards, the
  latest first. Each has a small picture, which shows its stencils too.
- The card that's replaced is put aside in that list. A blank card isn't, nor an untouched pattern
  or welcome card, whatever its color. A card counts as touched if its moves differ at all, even if
  they left nothing on it.
- Choosing an earlier card makes it the present one, with its dots, wetness and color. That's one
  step of Undo. The chosen card stays in the list as it was. Undo and Redo never change the list.
- A stored card's text reads back as the same moves and color. *(proved)*
- A card with the same moves and color as a listed one isn't listed twice. That one goes to the
  front. Putting the list in order neither drops nor repeats a card. *(proved of the ordering)*
- Nothing but **Remove** deletes a stored card. *(proved)* It asks first, and never changes the
  present card. The list has no limit but the browser's room.
- The new card is made first, which can take seconds. Then the old one is stored as it is by that
  time, with whatever another tab has added, and only then replaced. Canceling or reloading before
  that leaves it as the present card, and it may be listed as well. A later Cancel does nothing.
- If a card can't be stored, the page says so until that's dismissed. The card isn't listed, and
  Undo brings it back until the page is closed or reloaded.
- A listed card that can't be read is marked so, and stays until it's removed.

### Presses, the keyboard and small screens

- A double tap or double click that opens or closes a dialog, or Remove's question, does nothing
  more. A double tap is two within half a second and 40 pixels, and a pen counts as a finger. A
  double click is whatever the browser counts as one. The keyboard never has to wait.
- A click or a tap is for what was on the screen when it began. So it does nothing if a dialog has
  come or gone since, however busy the page was. Nor do Enter and Space reach the table from a
  dialog that's still showing.
- The aim shows as soon as the keyboard brings the focus to the card. It's at the middle, unless the
  arrows have moved it or the mouse is over the card. A focus that came by a click or a tap shows
  none until an arrow or Space is pressed.
- The card is over 200 pixels wide in a window of any shape that's at least 320 across, by mouse or
  by touch, and at least 250 on a phone of 667 by 375. The buttons by it are 44 pixels or more for a
  finger.

## What's proved, and what's only tested

    stet prove           # proves the claims
    stet test            # runs the tests, and needs Chromium
    stet test --scripts  # also runs the scripts in test/, which need Python 3

The rules marked *(proved)* are proved of the card as data, and not of what's on the screen. In
short, they say what each move does to a card, that Undo and Redo restore it, and that a stored card
reads back the same. The proofs don't rule out a move that stops with an error.

They take three things as given, which are only tested.

- **The path that each dot skids along.** Tests check how many dots a handful has, how it spreads,
  and that a skid's steps are too short to jump a line of glue.
- **The round beads that make up a line.** Tests check that they follow their path with no gaps.
- **The places in a stencil's shape.** Random loops are compared with a count of their turns round
  each place, and random slides with a plain model.

In these parts, a little is proved and the rest is tested.

- **Undo.** It's proved that each move hands Stet's History the card from before it, and that Undo
  and Redo each take one step there. History's steps are private, so no claim can speak of them all.
  A test goes back through all 500, card by card.
- **Refusals.** It's proved that a stencil over the limit changes nothing on the card. It's only
  tested that the limit is twelve, and that a refused stencil or slide leaves nothing to undo.
- **Gestures.** Given its path, a gesture is proved to make a move with the chosen glue and nozzle,
  papers and amount, or kind of stencil, or a slide from its first point to its last. Following the
  pointer, the previews, shaping words and figures, and Coat's choice of glue are only tested.
- **The canvases and the counts.** It's proved that the scene tells the painter when a move shifts
  dots, takes them off the card or changes its stencils. The painting is compared with a plain
  picture at a few dozen places on each canvas, both after moves and while dots are in the air.
- **The download.** It's proved that Download can't skip its check for an empty picture, and that it
  succeeds just when it has handed over a file. The check itself and the dialog's words are only
  tested. So is the picture. One card's file is read back and compared with the plain picture, apart
  from the edges of dots, and others are checked to have no stencil in them.

These parts are only tested.

- **Saving the present card.** Tests reload after each kind of change, and use two tabs at once. As
  they run, two `tested claim`s check that the saved moves are the card's, and that the scene holds
  that card unless it's replaying. Those aren't checked in the built page.
- **Earlier cards.** Tests cover which cards are put aside, that the right one is stored, chosen or
  removed, that storing one never overwrites another, the order, the pictures, and full or damaged
  storage. Two tabs take random turns, and are compared with a plain list. A reload while a card is
  being stored was only tried by hand.
- **The bar's wet glue,** and whether it's all under stencils. Both are compared with what's
  uppermost at each place on a card.
- **Presses, the keyboard's aim and the layout.** Tests open and leave each dialog by a double click
  and a double tap, bring the focus to the card in six ways, and measure about 70 windows.
- **A busy page, and a restart of the graphics.** Scripts draw in one tab while another is busy,
  cancel a card that's opening, and press while the page is held still. Others crash Chromium's
  graphics, and compare every canvas and the downloaded file with what they were.

## Known limits

- The page has only been tried in Chromium, and Stet's pages are experimental.
- When two tabs save a change at the same moment, only one is kept, and Undo in the other tab
  reaches its own. For a new card that moment is a few milliseconds. For a move, it's as long as the
  move waits for a busy tab and takes to work out.
- When another tab chooses an earlier card, each of its moves can take up one of this tab's 500
  undos. So a long one puts the old card out of Undo's reach, though it's under Earlier cards.
- A browser's crash may lose the last minute of work on the present card.
- A present card that can't be read gives the welcome card, without a word. That happens if its text
  is damaged, or was saved by a newer page. The next move takes its place. Its text stays in storage
  as `card.unread`, which the page never offers.
- An older page can't read a card that has a newer kind of move, such as a stencil, a coat or a
  slide. So reload a tab that has been open since before an update.
- A large card is slow to open or to choose. One of 200 handfuls takes under two seconds, and one of
  300 showers on thick glue takes about 13. Under twelve stencils of words, it's much the same.
- Slides over a lot of wet glue are slow to open too. On a heaped, coated card each adds about 35
  ms. With 30 Broad strokes and a shower, 30 slides take 2 s and 100 take 7 s. With 300 scribbles
  and 100 slides it's over a minute and a half.
- A thousand earlier cards don't slow the page's opening, but New card then takes 0.3 s to open.
- The hint may say to throw when the uncovered glue is too narrow for any dot. The throw then sticks
  nothing, and dries the glue by a step.
- Words stop at 24 characters, and the page doesn't say so.
- Pressing Words a second time doesn't go to its field, so what's typed next runs the shortcuts.
- The focus can hide in a narrow, upright window. Going back through the tray with Shift and Tab,
  the button that has it may be behind the table, and its tooltip over some other button.
- A high-contrast theme takes the colors from the papers and the cards in the tray. Only the chosen
  one shows its color.

## The code

The program is in site/src, and `stet release` writes the site to site/dist. A move is decided in
full when it's made, and the animation only shows it.

| Files | What they hold |
|-|-|
| geometry, vector, region, cutout, mask | Places on the card, and sets of them |
| materials | The glues, papers, nozzles and colors of card |
| marks, surface, cover, card | What's on a card, what each move does to it, and the claims |
| project, timeline | A card with its moves, and Undo |
| kit, handful, piping, stencil, figure, lettering, outline | Turning a gesture into a move |
| studio, refusals, autosave | The present card, the one way to change it, and its storage |
| patterns, putting_aside, keeping, gallery | New cards, and the earlier ones with their storage |
| hand, commands, presses | The tool in hand, the buttons' orders, and stray presses |
| playback, scene, air, flight | What the table shows as dots move, and Replay |
| wet_glue, advice | What the bar and the hint say |
| paint, tracing, easel, miniature | Drawing on the canvases |
| app, stage, preview, tray, bars | The views of the table and the tray |
| modal, chooser, earlier, save_dialog, help | The dialogs, each of which has to be a `Modal` |

| Tests | What they hold |
|-|-|
| x.tests, beside x.stet | The tests of that module, though a few small ones are in x.stet itself |
| page_tests/ | The tests that open the page, in a file for each subject |
| stored_cards.tests | Cards as they were stored, which have to open with the same dots |
| slide_model.tests, likeness.tests | Plain models of a slide and of the picture |
| helpers.tests, page_helpers.tests, png_reading.tests | The steps and questions that tests share |
| test/, at the project's top | Scripts that drive the built page in real time, named by rule |

A card is saved as its moves, so a change to how handfuls fall or shapes are cut would change saved
cards. The tests in stored_cards.tests watch for that.

The page uses Stet's look, icons, dialog, toasts, tooltips, shortcuts and undo. It leaves out
zoomable and gestures, since the whole card is always in view and every drag is a move. Earlier
cards are files in Storage and not `storage.records`, which reads every record as the page opens.
