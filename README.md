# Confetti on Wet Glue

A toy for making a greeting card. Draw in glues that dry at different rates, throw paper dots at
the card, and tip it to see what stuck. It's a web page written in Stet, whose pages are
experimental. It has only been tried in Chromium.

    stet run --watch    # serves it at http://127.0.0.1:8080, and needs Node 22.15 or later
    stet test           # runs the tests, and needs Chromium
    stet prove          # proves the claims
    stet release        # writes the site to site/dist

## Using it

1. **Draw in glue.** Quick glue is wet for 1 throw, medium for 3 and slow for 6. Draw freehand, or
   place words, a heart, a star or a ring. Words are written in Latin capitals.
2. **Throw confetti.** Pick a color, or turn on Mix and pick several. Click to drop a pinch, a
   handful or a shower, or drag to sweep it along.
3. **Tip the card,** and **Save** the picture as a PNG of 2100 by 1500 pixels.

The first card is half made, so that there's something to throw at. **New card** has a blank one
and three patterns, and **Replay** shows a card being made again. It works by mouse, touch or
keyboard, and `?` lists the keys. The card is kept in the browser between visits.

## The rules

These are proved for every card and every move.

- **A dot sticks only where it touches exposed glue that's still wet.** Glue is exposed where no
  stuck dot and no later line of glue lies on it. A dot sticks at the first step of its skid where
  it touches such glue, and none is ever left lying loose on it.
- **A stuck dot never moves.** No glue, throw or tip changes or removes one.
- **Drying is counted in throws.** Each throw adds one to the count, even if it misses the card,
  and no other move changes it.
- **Tipping sheds every loose dot,** and changes nothing else.
- **Undo restores exactly the card from before the last move,** with its dots and its wetness. The
  same goes for undoing a new card, and Redo reverses an Undo.

The proofs are about the card as data. These are only tested:

- That the canvases, the counts and the picture to be saved show that card, and that each gesture
  makes the move that it should. Of the downloaded file, only its name, type and size are tested.
- Three short helpers that the claims share with the code: whether a disc covers a point, whether
  a point is on the card, and where a dot is at each step of its skid.
- How a handful spreads, and that a skid's steps are too short to jump a line of glue.
- Undoing several moves in a row, and that a reload makes the same card again from its moves.

## Where the brief was silent

- Fresh glue can go over dots and over other glue. Only the top layer counts, so quick glue that
  has dried seals slow glue that's under it.
- A new line of glue brushes away the loose dots in its path, and doesn't catch them.
- Dots that slide off a tipped card don't stick on the way, even if they cross wet glue.
- A card holds 12,000 loose dots. More slide off, though wet glue still catches its share.
- The saved picture has dry glue and no loose dots, whether or not the card has been tipped.
- Undo goes back 500 moves. After a reload it reaches only to the start of the present card, and
  there's nothing to redo. The color of the card is a setting, and isn't undone.
- A throw that's undone and made again falls differently. Redo brings back the first one.

## The code

It's all in site/src. A move is decided in full when it's made, and the animation only shows it.

| Files | What they hold |
|-|-|
| marks, surface, card, project | The rules, their claims, and undo |
| geometry, vector, materials | Places, and the glues, papers and cards |
| handful, piping, figure, lettering, outline, patterns, kit | Turning a gesture into a move |
| flight, air, scene, advice | What's shown while dots move, and the hints |
| studio, hand, commands | The page's state |
| paint, easel | Drawing on the canvases |
| app, stage, preview, tray, bars, chooser, keepsake, help | The views |

Since a card is saved as its moves, a change to how handfuls fall would change saved cards. A test
in patterns.tests watches for that. A card of 200 throws takes a few seconds to open.

It uses Stet's look, icons, dialog, tooltips, shortcuts and undo. It leaves out toasts, since its
few notices belong beside their controls, and zoomable and gestures, since the whole card is always
in view and every drag is a line or a throw.
