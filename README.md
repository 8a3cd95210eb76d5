# Confetti on Wet Glue

A toy for making a greeting card. Draw in glues that dry at different rates, throw paper dots at
the card, and tip it to see what stuck. It's a web page written in Stet, whose pages are
experimental. It has only been tried in Chromium.

    stet run --watch    # serves it at http://127.0.0.1:8080, and needs Node 22.15 or later
    stet test           # runs the tests, and needs Chromium
    stet test --scripts # also runs those in test/, which need Python 3
    stet prove          # proves the claims
    stet release        # writes the site to site/dist

## What the owner has decided

1. **Cards that are put aside outlast a visit.** Undone moves needn't, and don't.
2. **Tabs share one card.** A new card in one tab is a new card in all.
3. **The Save dialog keeps the picture that it opened with,** whatever another tab does meanwhile.
4. **A browser's crash may lose the last minute** of work on the present card.
5. **A dot that a slide would leave loose on wet glue is brushed away.** It doesn't stick.
6. **The reviews' other findings stay as they are.** They're under Known limits.

## Using it

1. **Draw in glue.** Quick glue is wet for 1 throw, medium for 3 and slow for 6. Draw freehand, or
   place words, a heart, a star or a ring. Words are written in Latin capitals. To fill a shape or
   keep a color off it, lay a stencil (below).
2. **Throw confetti.** Pick a color, or turn on Mix and pick several. Click to drop a pinch, a
   handful or a shower, or drag to sweep it along.
3. **Tip the card,** and **Save** the picture as a PNG of 2100 by 1500 pixels.

The first card is half made, so that there's something to throw at. **New card** has a blank one
and three patterns, and lists your earlier cards. **Replay** shows a card being made again. It works
by mouse, touch or keyboard, and `?` lists the keys. Cards are kept in the browser between visits.

## Stencils and coats

A stencil keeps glue and dots off part of the card. A **Shield** covers its shape, and a **Window**
covers all the card but its shape. **Coat** spreads the chosen glue over every uncovered place, so a
Window and a Coat make a filled shape. **Slide** pushes the latest along, and **Lift stencil** takes
it off.

- A stencil is a heart, a star, a circle, words or a freehand loop, placed and sized as glue figures
  are. Letters are cut a sixth as thick as they're tall, and never thinner than a Round line.
- A loop is closed by a straight line. All that it fences in is inside, whichever way it went round
  and however often. A gesture that gives no shape on the card makes no move.
- Twelve can be down at once, and a place is covered if any of them covers it. A thirteenth is
  refused, and the page says why.
- Laying a stencil or lifting it takes away just the loose dots that touch it. Each is one move,
  and neither is a throw. Tipping leaves stencils down.
- A dot that touches a stencil doesn't stick. If it comes to rest there, it's a loose dot.
- Glue under a stencil dries as usual, and the bar goes on listing it. Once it's uncovered, it
  catches dots again if it's still wet.
- New glue reaches only the uncovered places, and brushes away only the loose dots that touch it
  there. What falls on a stencil leaves no trace, and seals nothing.
- The saved picture never has a stencil in it. An earlier card's small picture does.

### Sliding a stencil

With **Slide** in hand, a drag anywhere on the card shifts the latest stencil by just the distance
from the press to the release, even one unit. A preview shows where it will go.

- It keeps its shape, size and kind, and it's still the latest. Any part of its shape that was off
  the card can be slid on, and a Window still covers all the card but its shape.
- Loose dots that lie wholly on it ride along, and are gone if that takes their middles off the
  card. Any part of a dot that hangs over the card's edge doesn't count.
- Dots that only overlap its edge are left behind. But one that would then lie on exposed wet glue,
  and on no stencil, is brushed away, since no dot is left loose there and only a throw sticks one.
- Where it comes down, it brushes away the loose dots that it touches and didn't carry. What it only
  passes over is left alone.
- A slide is one move, and isn't a throw. It works with twelve down.
- There's no move if the drag ends where it began, if it would take the whole shape off the card, or
  if no stencil is down. Slide is disabled while none is, but stays in hand if it was.

## Earlier cards

- When New card replaces a card, that card is put aside and kept in the browser. A blank card isn't,
  nor an untouched pattern or welcome card, whatever its color. A card counts as touched if its
  moves differ at all, even if they left nothing on it.
- The New card dialog lists them with pictures, the latest first. Every tab has the same list.
- Choosing one makes it the present card, with its dots, wetness and color, and puts aside the card
  that it replaces. It's one step of Undo, which leaves the color alone.
- The chosen card stays in the list as it was. Undo and Redo never change the list.
- A card with the same moves and color as a listed one isn't listed twice. That one goes to the
  front.
- Only Remove takes a card off the list. It asks first, and never changes the present card. There's
  no limit but the browser's room.
- The new card is made first, which can take seconds. Then the old one is stored as it is by that
  time, with whatever another tab has added, and only then replaced. Canceling or reloading before
  that leaves it as the present card, and it may be listed as well.
- If a card can't be stored, the page says so until that's dismissed. The card isn't listed, and
  Undo brings it back until the page is closed or reloaded.
- A listed card that can't be read is marked so, and stays until it's removed.

## The rules

These are proved of the card as data, for every card and every move.

- **A dot sticks only where it touches exposed glue that's still wet.** Glue is exposed where no
  stuck dot and no later glue lies on it. A thrown dot skids across the card in short steps, and
  sticks at the first where it touches such glue and no stencil. It keeps its paper and size, and
  hides that glue from the dots after it. A dot is never left loose on such glue, unless it touches
  a stencil.
- **A stuck dot never moves.** No move changes or removes one.
- **No new glue, and no part of a newly stuck dot, gets under a stencil.**
- **Laying or lifting a stencil sticks no dot and dries no glue.** It takes away just the loose dots
  that touch that stencil. Laying adds one, up to the limit, and lifting takes off the latest. No
  other move but a slide changes the stencils.
- **A slide shifts the latest stencil's whole shape by just the drag,** and keeps its kind and its
  place in the pile. It sticks no dot, and moves, adds and dries no glue. It changes nothing if no
  stencil is down, if it goes nowhere, or if it would leave none of the shape on the card.
- **A slide carries just the loose dots that lie wholly on that stencil.** A dot is lost if it's
  carried off the card. One that isn't carried is lost if the stencil comes down on it, or if it
  would be left loose on wet glue. The rest stay where they were.
- **A Shield covers just its shape, and a Window just the rest of the card.**
- **Drying is counted in throws.** Each throw adds one to the count, even if it misses the card,
  and no other move changes it. Quick glue is wet for 1 throw, medium for 3 and slow for 6.
- **A line lays fresh glue of the chosen kind and width, and sticks no dot.** It reaches just the
  uncovered places along it, and a coat reaches every uncovered place. Each brushes away just the
  loose dots that touch it there.
- **A throw holds only the chosen papers.**
- **Tipping sheds every loose dot,** and changes nothing else.
- **Undo restores exactly the earlier card,** with its dots, wetness and stencils. That's proved for
  the last four moves or new cards, and tested back to the 500th. Redo reverses any number of undos.
- **A card is always exactly what its moves make,** however far back it's been undone. So the same
  moves give the same card after a reload, or in another tab.
- **When another tab starts a blank card or a pattern, Undo or Redo here brings the old card back.**
  That's proved only until the next move. After that, look for it under Earlier cards.

These are proved of earlier cards.

- **A card's stored text reads back as the same moves and color,** and so makes the same card.
- **Nothing but Remove deletes a stored card.** That it asks first, that it takes the right card,
  and that storing one card never overwrites a different one, are only tested.
- **Putting the list in order neither drops nor repeats a card.**

This is checked on every download.

- **A file is downloaded only if it isn't an empty picture.** It's proved that Download can't skip
  that check, and that it succeeds just when it has handed over a file. The check itself, that it's
  the right picture, and what the dialog then says, are only tested.

### Where the proofs stop

The proofs don't rule out a move that stops with an error. They take three things as given: the path
that each dot skids along, the round beads that make up a line of glue, and the places in a
stencil's shape. The rest is only tested:

- **Undo from the fifth move back to the 500th.** It's proved that each move hands Stet's History
  the card from before it, and that Undo and Redo each take one step there. But History's steps are
  private, so no claim can speak of them all. A test goes back through all 500, card by card.
- **Other changes in another tab,** such as choosing an earlier card. Each of that card's moves can
  take up one of this tab's 500 undos, so a long one puts the old card out of Undo's reach. Short
  changes are tested, and so is that the old card is listed under Earlier cards.
- **Skids and beads.** That's how many dots a handful has and how it spreads, that a skid's steps
  are too short to jump a line of glue, and that beads follow their path with no gaps.
- **A stencil's shape.** That's which places a loop goes round, how thick letters are, and that the
  part off the card is cut too. Random loops are compared with a count of their turns round each
  place, and random slides with a plain model.
- **Refusing a stencil.** It's proved that one over the limit changes nothing on the card. That the
  limit is twelve, and that such a stencil or one with no shape makes no move, are tested. So is
  that a slide that can't be made leaves nothing to undo.
- **Gestures.** Given its path, a gesture is proved to make a move with the chosen glue and nozzle,
  papers and amount, or kind of stencil, or a slide from its first point to its last. Following the
  pointer, the previews, shaping words and figures, and that Coat uses the chosen glue, are tested.
- **Saving.** As the page tests run, two `tested claim`s check that the saved moves are the card's,
  and that the scene holds that card unless it's replaying. They aren't checked in the built page.
  Other tests reload after each kind of change, and use two tabs at once.
- **Earlier cards.** That's which cards are put aside, that the right one is stored and chosen, that
  the latest is first, the pictures, and full or damaged storage. Two tabs take random turns, and
  are compared with a plain list. Scripts draw in one tab while another is busy opening a card,
  undoing or moving, and cancel a card that's opening. A reload while a card is being stored was
  only tried by hand.
- **Stray presses, and the keyboard's aim.** Tests open and leave each dialog by a double click and
  a double tap, and bring the focus to the card in six ways. A script holds the page still as each
  dialog closes or the question opens, and presses what's about to be in front.
- **A restart of the graphics.** Scripts crash Chromium's, and compare every canvas and the
  downloaded file with what they were.
- **The layout.** It's measured in about 70 windows, by mouse and by touch.
- **The canvases and the counts.** It's proved that the scene tells the painter when a move shifts
  dots, takes them off the card or changes its stencils. The painting is compared with a plain
  picture of the card, at a few dozen places on each canvas, both after moves and while dots are in
  the air.
- **The list of wet glue,** and whether it's all covered. They're compared with what's uppermost at
  each place on a card.
- **The saved picture.** For one card, the downloaded file is read back and compared with that plain
  picture all over, except at the edges of dots. For another, it's bare card outside a Window, and
  for a third, it's the same file with its stencils down or lifted.

## Where the brief was silent

- Fresh glue can go over dots and over other glue. Only the top layer counts, so quick glue that
  has dried seals slow glue that's under it.
- The bar under the card lists only glue that a dot could still stick to, if only by a speck, and
  if there were no stencils. It counts a throw as soon as it's made, since the next one will find
  the glue that much drier.
- A new line of glue brushes away the loose dots in its path, and doesn't catch them.
- New glue also brushes away a dot on a stencil's edge, if it touches the part that hangs over.
- Stencils end at the card's edge. A dot whose middle is past that slides off, as it always does.
- A stencil that's slid is in its new place at once, in Replay too. Dots that are lost hop away from
  where they were.
- A coat dries without a trace, where a line leaves a faint stain. Coat leaves the same tool in
  hand.
- The stencils have their own choice of shape and words, apart from the glue's.
- Dots that slide off a tipped card don't stick on the way, even if they cross wet glue.
- A card holds 12,000 loose dots. More slide off, though wet glue still catches its share.
- The saved picture has dry glue and no loose dots, whether or not the card has been tipped.
- When the browser's graphics restart, the table and any open dialog are painted again as they were.
  Until they're back, Download writes nothing and says that it couldn't make the file.
- The card is over 200 pixels wide in a window of any shape that's at least 320 across, by mouse or
  by touch, and at least 250 on a phone of 667 by 375. The buttons by it are 44 or more for a
  finger.
- Undo goes back 500 moves. After a reload it reaches only to the start of the present card, and
  there's nothing to redo. The color of the card is a setting, and isn't undone.
- Tabs share one card. If one starts a new card, the others can still get the old one back. Of two
  changes that tabs save at the same moment only one is kept, though Undo in the other's tab still
  reaches it. For a new card that moment is a few milliseconds. For a move, it's as long as the move
  waits for a busy tab and takes to work out.
- A double tap or double click that opens or closes a dialog, or Remove's question, does nothing
  more. A double tap is two within half a second and 40 pixels, and a pen counts as a finger. A
  double click is whatever the browser counts as one. The keyboard never has to wait.
- A click or a tap is for what was on the screen when it began. So it does nothing if a dialog has
  come or gone since, however busy the page was. Nor do Enter and Space reach the table from a
  dialog that's still showing. A Cancel that's too late for an opening card just does nothing.
- The aim shows as soon as the keyboard brings the focus to the card. It's at the middle, unless the
  arrows have moved it or the mouse is over the card. A focus that came by a click or a tap shows
  none until an arrow or Space is pressed.
- A throw that's undone and made again falls differently. Redo brings back the first one.

## Known limits

- **The focus can hide in a narrow, upright window.** Going back through the tray with Shift and
  Tab, the button that has it may be behind the table, and its tooltip over some other button.
- **A present card that can't be read gives the welcome card, without a word.** That happens if its
  text is damaged, or was saved by a newer page. The next move takes its place. Its text stays in
  storage as `card.unread`, which the page never offers.
- **Slides over a lot of wet glue make a card slow to open.** With 30 Broad strokes and a shower, 30
  slides take 2 s and 100 take 7 s. With 300 scribbles and 100 slides it's over a minute and a half.
- **The hint may say to throw when the uncovered glue is too narrow for any dot.** The throw then
  sticks nothing, and dries the glue by a step.
- **A high-contrast theme takes the colors from the papers and the cards** in the tray. Only the
  chosen one shows its color.
- **Words stop at 24 characters,** and the page doesn't say so.
- **Pressing Words a second time doesn't go to its field,** so what's typed next runs the shortcuts.

## The code

It's all in site/src. A move is decided in full when it's made, and the animation only shows it.

| Files | What they hold |
|-|-|
| marks, surface, cover, card, project, timeline | The rules, their claims, and undo |
| geometry, region, cutout, vector, materials | Places, and the glues, papers and cards |
| handful, piping, stencil, figure, lettering, outline, patterns, kit | Turning a gesture into a move |
| flight, air, scene, advice | What's shown while dots move, and the hints |
| studio, hand, presses, commands | The page's state |
| keeping, gallery | The rules for earlier cards, and their storage |
| paint, tracing, easel, miniature | Drawing on the canvases |
| app, stage, preview, tray, bars, chooser, earlier, keepsake, help | The views |
| likeness.tests, png_reading.tests | The plain picture that tests compare with, and a PNG reader |
| slide_model.tests, sliding.tests | The plain model of a slide, and slides on the page |

The scripts in test/ drive the built page in real time, for what a page test can't do: act while the
page is busy, and restart the graphics.

Since a card is saved as its moves, a change to how handfuls fall or shapes are cut would change
saved cards. Tests in patterns.tests watch for that. A card of 200 handfuls takes under two seconds
to open, and one of 300 showers on thick glue takes about 13. A shower on a coated card under twelve
stencils of words takes about as long as one on thick glue with none. A slide on such a card, when
it's heaped with loose dots, adds about 35 ms to opening it.

A page from before slides can't read a card that has one, and a page from before stencils can't read
a stencil or a coat either. So a tab that's been open since then should be reloaded.

Choosing an earlier card takes as long as opening it would. With 20 earlier cards of 100 handfuls
each, the page opens in a tenth of a second, as it does with none, and New card opens and closes in
half that. With a thousand, the page is as quick and the dialog takes 0.3 s.

It uses Stet's look, icons, dialog, toasts, tooltips, shortcuts and undo. It leaves out zoomable and
gestures, since the whole card is always in view and every drag is a move. Earlier cards are files in
Storage and not `storage.records`, which reads every record as the page opens.
