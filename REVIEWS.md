# Reviews

Five of these findings have since been fixed: the double click, the lost tap, the vanished page, the
clipped warning and the lost score. The rest are among README.md's rules and limits.

## 9 January 2027, after striking out was added

**No bug was found.** The built site was tried in Chromium, with its mouse, touch and key events.

- About 7,000 random steps in two tabs, compared after each with a separate model of the rules:
  moves, striking out, Undo, Redo, Restart, reloads and changes of page. That covered the book,
  commissions, dares from 2 by 2 to 12 by 12, and the blank page.
- All 371 commissions, finished in par on their own days at 1366 by 800 and 1280 by 720. None
  brought up a scroll bar or hid the candle or a token, and the streak reached 371.
- Hints after stray moves on about 1,300 pages. Following them always made par, and the slowest took
  0.5 s. On dares of 200 moves, only the first three hints were taken.
- Held keys, shortcuts behind a dialog, Undo in the middle of a drag, three phone sizes, and striking
  out one of 2,000 moves.
- Storage that's full, refused or damaged, a frozen tab, Back from another page, an eleventh dare, 18
  odd links, three time zones, and striking out just after midnight.

Not tried: other browsers or fonts, a real phone, a screen reader or the sounds.

### For the owner to decide

Each of these was seen, and is as README.md or the ticket allows, but could hurt a player.

1. **A drawing can be lost for good.** On the blank page, ink A1 and B2, press the down arrow on
   "Paper", and reload. The drawing is gone, and Undo is greyed out, though the page says "Undo
   brings this one back". Pressing R and then moving in another tab loses it too.
2. **A double click on a token can strike out two moves.** On Laurel Wreath, ink C1, B2 and A3, fold
   C|D, and double-click C1. B2 goes as well, and one Undo brings back only B2.
3. **One damaged score hides all of the book's, with no warning.** With
   `{"fewest_moves":{"beetle":5,"garden":"x"}}` stored, the book says "0 of 18 finished". The next
   finish starts the scores afresh, and the old text stays under a key that the page never reads. A
   damaged blank page is overwritten at the next move. Both took an edit by hand.
4. **Hints give up early on a long dare.** On `?page=10-4-b4-a5-x2-x5-y5-e1-d2-x5-y2-y5-a1-x5-y5-c3`,
   ink A5, which is the maker's second move. The hint offers only to take it back, though it does say
   that par may still be made.
5. **A missed day can be made on time** by setting the clock back, and finishing it again.
6. **Of two moves made on one page in two tabs at the same instant, one is lost,** with no warning.
   The tabs then agree. It took a script to be that quick.

## 9 January 2027, a second look

**Four small bugs were found,** all in touch or display. None loses saved work or gives a wrong
score. The released site was tried in Chromium, with emulated touch.

### Bugs, worst first

1. **The first tap after a quick swipe is ignored.** On a touch screen of 390 by 800, open Laurel
   Wreath and tap C1. Swipe from A3 to F3 in 0.1 s, lifting the finger while it's still moving, and
   tap B2 0.3 s later. There should be three moves, since a tap inks a square, and B2 is inked if the
   finger rests before it lifts. There are only C1 and C|D, with no sign of the tap. A tap on Undo is
   lost in the same way. Taps were lost up to 0.8 s after a swipe, but not after a slow drag. A bare
   page that sets `touch-action` loses them too, so Chromium has a part in it.
2. **The page vanishes when the browser resets its graphics.** On Laurel Wreath, ink C1 and B2, and
   then end Chromium's GPU process, with DevTools' `Browser.crashGpuProcess`. That stands in for a
   driver's reset, or a phone taking back memory. The page should come back once the browser has
   restored the canvas. Eight seconds later, the paper, pattern and ink were still gone, and the fold
   tabs floated on the bare desk. A hint doesn't bring them back, but Undo does, and so does pointing
   a mouse at a square.
3. **In a wider font, finishing a commission still brings up a scroll bar.** Set the browser's serif
   font to DejaVu Serif, which is common on Linux. In a 1280 by 720 window on 22 September 2027,
   follow the hints on that day's commission. The ticket and README.md say that there's no scroll
   bar. One appears at the last move, with 7 pixels to scroll, though the candle stays in sight. That
   happens on 73 of the 371 days: all of September, and from the 10th in November and December. None
   does it at 1366 by 800.
4. **A warning that takes two lines doesn't fit the smallest screen.** On a touch screen of 320 by
   454, open Butterfly, ink A10 and fold E|F. README.md says that the whole page and its warning fit.
   The warning's last 11 pixels are off the screen, with the foot of "Go back to before the blot",
   though its words can be read. It's the same at 320 by 520. That's in the default font. In DejaVu
   Serif, inking A1 and B1 on Laurel Wreath does it even at 375 by 553.

### For the owner to decide

- **Of two different pages of the book finished in two tabs at the same instant, one loses its
  score,** with no warning. With Laurel Wreath and Stag Beetle, that happened 10 times in 10.
  README.md allows such a loss only for two saves of one page, but it took a script to be that quick.

### What else was tried

- Every par in the book and of all 371 commissions, against a separate search. None can be beaten.
- Hints followed to the finish after stray moves, on 2,000 dare positions in Chromium and 80,000 in a
  native build. They never went back on a move that they'd given. Of 1,800 more that were timed, on
  dares of up to 70 moves, the slowest took 1.1 s.
- About 1,000 taps and drags, some on a scrolled page. For half of them, the moves and the canvas's
  numbers were compared with a separate model.
- Ten blotted pages at 43 screen sizes, with and without touch, and two other fonts.
- When each sound starts, muting from another tab, the accessibility tree, the order of Tab, Caps
  Lock, a Cyrillic keyboard, and double clicks in the book and the calendar.
- Serving from a folder, copying a dare over plain HTTP, a slow load, and a clock that jumps 25 days.

Not tried: other browsers, a real phone, a screen reader, or listening to the sounds.
