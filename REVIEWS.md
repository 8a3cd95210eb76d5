# Reviews

## 2027-01-09, at c2a7cff

The built page was driven in Chromium, by mouse, keyboard and emulated touch. Two bugs were found.

### Bugs

1. **A double tap on Remove can delete an earlier card for good, with the question unread.**
   - **Input.** On a touch screen of 390 by 800, have six earlier cards and open New card. Scroll
     until the second card's Remove is halfway down the screen, at y = 439. Tap (283, 439), and then
     (313, 439) 200 ms later. Both taps are inside that Remove button.
   - **Right answer.** "Remove this earlier card?" waits for an answer, and six cards are listed.
     README.md says that Remove asks first, and the page itself takes two taps within half a second
     and 40 pixels for a double tap.
   - **What it did.** The second tap pressed "Remove it". Five cards were listed, also after a reload,
     and Undo never changes the list. The same happened 100 and 300 ms apart, and at 360 by 640 and
     800 by 390. Taps 26 pixels apart or less left the question open.
   - **Also.** A double tap on New card, at (270, 129) and then (270, 159), replaced the present card
     with Hearts. That card was put aside, so nothing was lost.
2. **In a narrow, upright window, the keyboard's focus goes out of sight behind the table.**
   - **Input.** At 390 by 800, scroll down and click the Kraft card. Press Shift and Tab until the
     focus is back at the glue.
   - **Right answer.** The button that has the focus comes into view. README.md says that the page
     works by keyboard.
   - **What it did.** All twelve buttons of the glue shelf, from Ring to Coat, were wholly hidden
     while they had the focus. Ring's tooltip showed over Save, as if it were Save's. At 720 by 900
     and 850 by 950, Mix and Coat were hidden.

### For the owner to decide

- **Should the page say when it can't read the present card?** With the saved text cut short, it
  opens on the welcome card without a word. So does the page from before slides, given a card with a
  slide, as after a rollback. One throw then takes that card's place, and going forward again doesn't
  bring it back. Its text stays in storage as `card.unread`, which the page never offers. An old tab
  that was only left open did no harm: it said that it couldn't save, and a reload showed the slide.
- **Is it all right that slides over a lot of wet glue make a card slow to open?** Color the card in
  with 30 Broad, Slow strokes from side to side, lay a Shield and drop a shower. That opens in 0.2 s.
  After 30 slides it takes 2.3 s, and after 100, 7 s. With 100 strokes and 100 slides it takes 23 s,
  and with 300 scribbles and 100 slides, 102 s. README.md gives only the 35 ms of a slide on a coat.
- **Should the hint say when the uncovered glue is too narrow for any dot?** Lay a circle Window,
  Coat, lay the same circle as a Shield, and slide it 4 right. The hint stops saying that the glue is
  covered, and says to throw. A shower then sticks nothing, and dries the glue by a step.
- **README.md's open question stands.** Coat, lay a Shield of radius 120, drop a pinch on its edge
  and slide it 250 up. Ten of the 114 loose dots were brushed away. No stuck dot was lost.

### Tried, and nothing found

- 300 random steps in two tabs, with and without animation: glue, coats, throws, stencils, slides,
  tips, Undo and Redo. The four canvases of the card were compared pixel for pixel between the tabs,
  after reloads, and whenever Undo or Redo came back to a card, and at the end after Replay and
  Earlier cards. No slide, laying, lifting or tip changed a stuck dot or the glue.
- Slides of one unit, slides let go off the card, slides while dots are in the air, and slides by
  keyboard while the mouse wanders. Accented and unwritable words, and a loop that's a straight line.
- Full storage, with a second tab open. The page says that it can't save, and keeps the card in hand.
- Large cards. One of 320,000 stuck dots opens in 4 s, and Undo takes 2 s. Twelve stencils of words
  with 100 coats, or with 100 lines and 100 slides, open in under 3 s, as does a loop of 3,000 points.
- Another tab replacing the card. Undo and Redo can't always bring it back: not after an earlier card
  of 520 moves, nor when a card of one move gives way to a blank one that's then drawn on. Both times
  it was under Earlier cards, so only README.md's wording was wrong.
