# Reviews

## 2027-01-09, at c2a7cff

The built page was driven in Chromium, by mouse, keyboard and emulated touch. Two bugs were found.

### Bugs

1. **A double tap on Remove can delete an earlier card for good, with the question unread.**
   - **Input.** On a touch screen of 390 by 800, have six earlier cards and open New card. Scroll
     until the second card's Remove is halfway down the screen, at y = 439. Tap (283, 439), and then
     (313, 439) 200 ms later. Both taps are inside that Remove button.
   - **Right answer.** "Remove this earlier card?" waits for an answer, and six cards are listed.
     README.md says that Remove asks first, and the page itself takes two taps within half a second
     and 40 pixels for a double tap.
   - **What it did.** The second tap pressed "Remove it". Five cards were listed, also after a reload,
     and Undo never changes the list. The same happened 100 and 300 ms apart, and at 360 by 640 and
     800 by 390. Taps 26 pixels apart or less left the question open.
   - **Also.** A double tap on New card, at (270, 129) and then (270, 159), replaced the present card
     with Hearts. That card was put aside, so nothing was lost.
2. **In a narrow, upright window, the keyboard's focus goes out of sight behind the table.**
   - **Input.** At 390 by 800, scroll down and click the Kraft card. Press Shift and Tab until the
     focus is back at the glue.
   - **Right answer.** The button that has the focus comes into view. README.md says that the page
     works by keyboard.
   - **What it did.** All twelve buttons of the glue shelf, from Ring to Coat, were wholly hidden
     while they had the focus. Ring's tooltip showed over Save, as if it were Save's. At 720 by 900
     and 850 by 950, Mix and Coat were hidden.

### For the owner to decide

- **Should the page say when it can't read the present card?** With the saved text cut short, it
  opens on the welcome card without a word. So does the page from before slides, given a card with a
  slide, as after a rollback. One throw then takes that card's place, and going forward again doesn't
  bring it back. Its text stays in storage as `card.unread`, which the page never offers. An old tab
  that was only left open did no harm: it said that it couldn't save, and a reload showed the slide.
- **Is it all right that slides over a lot of wet glue make a card slow to open?** Color the card in
  with 30 Broad, Slow strokes from side to side, lay a Shield and drop a shower. That opens in 0.2 s.
  After 30 slides it takes 2.3 s, and after 100, 7 s. With 100 strokes and 100 slides it takes 23 s,
  and with 300 scribbles and 100 slides, 102 s. README.md gives only the 35 ms of a slide on a coat.
- **Should the hint say when the uncovered glue is too narrow for any dot?** Lay a circle Window,
  Coat, lay the same circle as a Shield, and slide it 4 right. The hint stops saying that the glue is
  covered, and says to throw. A shower then sticks nothing, and dries the glue by a step.
- **README.md's open question stands.** Coat, lay a Shield of radius 120, drop a pinch on its edge
  and slide it 250 up. Ten of the 114 loose dots were brushed away. No stuck dot was lost.

### Tried, and nothing found

- 300 random steps in two tabs, with and without animation: glue, coats, throws, stencils, slides,
  tips, Undo and Redo. The four canvases of the card were compared pixel for pixel between the tabs,
  after reloads, and whenever Undo or Redo came back to a card, and at the end after Replay and
  Earlier cards. No slide, laying, lifting or tip changed a stuck dot or the glue.
- Slides of one unit, slides let go off the card, slides while dots are in the air, and slides by
  keyboard while the mouse wanders. Accented and unwritable words, and a loop that's a straight line.
- Full storage, with a second tab open. The page says that it can't save, and keeps the card in hand.
- Large cards. One of 320,000 stuck dots opens in 4 s, and Undo takes 2 s. Twelve stencils of words
  with 100 coats, or with 100 lines and 100 slides, open in under 3 s, as does a loop of 3,000 points.
- Another tab replacing the card. Undo and Redo can't always bring it back: not after an earlier card
  of 520 moves, nor when a card of one move gives way to a blank one that's then drawn on. Both times
  it was under Earlier cards, so only README.md's wording was wrong.

## 2027-01-09, a second review, at 2c1ea9a

The built page was driven in Chromium, where the first review hadn't looked. Four more bugs were
found. The code hasn't changed since that review, so its two still stand.

### Bugs

1. **A click on the New card dialog, while an earlier card is opening, throws confetti at that card.**
   - **Input.** At 1280 by 800, on a blank card, Coat with Slow and drop six showers in the middle,
     five times over. Start a blank card and pick Cherry. Open New card, click the earlier card, and
     0.7 s later click Cancel. The dialog is still showing, since that card takes a second to open.
   - **Right answer.** The earlier card as it was, with 211 loose dots, or else the blank one.
     README.md says that a chosen card comes with its dots and wetness, and that closing a dialog
     never makes a move.
   - **What it did.** It opened the card and dropped a shower where Cancel had been: 2,015 loose. The
     throw was saved, and Undo is needed to take it back. At 1426 by 1000, a second click on the
     card's own picture did the same. On a card of 200 handfuls that was still wet, it stuck 761
     Cherry dots, and "Slow: 4 throws left" became 3.
2. **When the browser's graphics restart, the card vanishes, and Download can save an empty picture.**
   - **Input.** At 1280 by 800 with a pixel ratio of 2, open the welcome card and press Save. Restart
     the graphics, as a driver's reset does, by the DevTools command `Browser.crashGpuProcess`. Wait
     six seconds, and press Download. Go back to the table. In another run, with no dialog open,
     restart them and throw at HOORAY.
   - **Right answer.** The card is shown again, and the file has its 4,983 dots, or else the page says
     that it couldn't make the file. The browser does tell the page that its canvases are back.
   - **What it did.** It said "Downloaded as confetti-card.png.", and every pixel of the file was
     transparent. The table showed no card, glue or dots. The throw's dots were drawn too small, and
     far up and to the left of the glue that caught them. Undo brought the picture back, but even after
     New card there was no card under it. A reload mended that, and opening Save again gave a good file.
3. **What's drawn in a second tab, while an earlier card is opening, is replaced and isn't put aside.**
   - **Input.** Put aside a card of 100 showers, with a Slow coat before every six, for a blank one.
     Open a second tab. In the first, choose that earlier card, which takes 3 to 4 s. One second later,
     draw a line in the second tab, which shows it and saves it.
   - **Right answer.** The card with the line is listed under Earlier cards, or is the present card.
     README.md says that a replaced card is put aside, and allows a loss only between moves that are
     "a few milliseconds apart".
   - **What it did.** Both tabs ended on the earlier card, with no warning, and it was the only one
     listed. Undo in the first tab gave a blank card, without the line. This happened in all three runs.
4. **On a phone of 667 by 375, held sideways, the card is too small to use.**
   - **Input.** Open the page on a touch screen of that size, which is an iPhone SE's or an 8's.
   - **Right answer.** A card that can be drawn on. README.md says that the page works by touch, and
     its own test asks for a card over 200 pixels wide "in a window of any shape".
   - **What it did.** The card was 114 by 82 pixels, narrower than the Tip button, and Help and
     Save each had a row to themselves. With 44 pixels less height, as under a browser's bar, it was
     56 by 40. It's 114 wide at widths from 660 to 676, and 184 from 680 to 700. With a mouse it's 235.

### For the owner to decide

- **Should the papers keep their colors in a high-contrast theme?** With forced colors, 13 of the 14
  papers and four of the five cards are empty outlines. Only the chosen one shows its color.
- **Should the page say that words stop at 24 characters?** "Happy birthday Grandmother" is cut to
  "Happy birthday Grandmoth" without a word. Neither the help nor README.md gives the limit.
- **Should pressing Words again go to its field?** The first press does. After a word is placed, a
  second doesn't, so typing "love you" runs the shortcuts, and coats the card twice.

### Tried, and nothing found

- Blocked storage, site data cleared while the page is open, a restart of the browser, and earlier
  cards whose files on disk were deleted or cut short. The damaged ones were marked, and harmed no other.
- Back to a page that another tab had changed, a frozen tab, and quick undos in one tab and then the
  other. The Save dialog kept its picture through another tab's new card and a resize.
- Shortcuts with Caps Lock, with a Russian layout, after the focused button is disabled, and in a
  dialog that has lost the focus. A pen, and two mouse buttons at once.
- Words with emoji, Hebrew, combining accents, a dead key, markup, only spaces, or one thin letter.
- About 75 sizes of window, by mouse and by touch, with the bars at their fullest. Apart from bug 4,
  Save loses up to 8 pixels of its edge on a touch screen about 680 wide.
- Long histories. A card of 1,000 lines opens in 1.4 s. One of 293,000 stuck dots and 660 moves opens
  in 9 s, and takes 640 MB.
