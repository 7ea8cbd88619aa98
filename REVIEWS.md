# Reviews

## 9 January 2027, after striking out was added

**No bug was found.** The built site was tried in Chromium, with its mouse, touch and key events.

- About 7,000 random steps in two tabs, compared after each with a separate model of the rules:
  moves, striking out, Undo, Redo, Restart, reloads and changes of page. That covered the book,
  commissions, dares from 2 by 2 to 12 by 12, and the blank page.
- All 371 commissions, finished in par on their own days at 1366 by 800 and 1280 by 720. None
  brought up a scroll bar or hid the candle or a token, and the streak reached 371.
- Hints after stray moves on about 1,300 pages. Following them always made par, and the slowest took
  0.5 s. On dares of 200 moves, only the first three hints were taken.
- Held keys, shortcuts behind a dialog, Undo in the middle of a drag, three phone sizes, and striking
  out one of 2,000 moves.
- Storage that's full, refused or damaged, a frozen tab, Back from another page, an eleventh dare, 18
  odd links, three time zones, and striking out just after midnight.

Not tried: other browsers or fonts, a real phone, a screen reader or the sounds.

### For the owner to decide

Each of these was seen, and is as README.md or the ticket allows, but could hurt a player.

1. **A drawing can be lost for good.** On the blank page, ink A1 and B2, press the down arrow on
   "Paper", and reload. The drawing is gone, and Undo is greyed out, though the page says "Undo
   brings this one back". Pressing R and then moving in another tab loses it too.
2. **A double click on a token can strike out two moves.** On Laurel Wreath, ink C1, B2 and A3, fold
   C|D, and double-click C1. B2 goes as well, and one Undo brings back only B2.
3. **One damaged score hides all of the book's, with no warning.** With
   `{"fewest_moves":{"beetle":5,"garden":"x"}}` stored, the book says "0 of 18 finished". The next
   finish starts the scores afresh, and the old text stays under a key that the page never reads. A
   damaged blank page is overwritten at the next move. Both took an edit by hand.
4. **Hints give up early on a long dare.** On `?page=10-4-b4-a5-x2-x5-y5-e1-d2-x5-y2-y5-a1-x5-y5-c3`,
   ink A5, which is the maker's second move. The hint offers only to take it back, though it does say
   that par may still be made.
5. **A missed day can be made on time** by setting the clock back, and finishing it again.
6. **Of two moves made on one page in two tabs at the same instant, one is lost,** with no warning.
   The tabs then agree. It took a script to be that quick.
