# Reviews

## 2027-01-09, after Rush

**I found no bug in the program.** One sentence of README.md was wrong, which is the first item below.

I read the rules, the forecast and the views, and played the built page in Chromium. I tried:

- Rushing each open return on each day of 24 seasons: with no plan, with Chase daily, and with both helpers as
  well. That's 50,579 rushes, and none put off its return's next filing.
- 500 seasons of random moves with no rush, before and after the ticket. They play out the same.
- Greta Walsh's figures in the ticket's case 5, and a rush on a phone.
- Double clicks, keys pressed over each dialog and file, and the List's sort and filters across the deadline and a replay.
- A tab that's frozen, or left and returned to by Back, while another starts a new firm. It catches up.
- Full storage, a save that's cut short, and a save of 5,000 moves.
- Quick days and repeated comparisons at 2,000 futures. The longest wait was 7 s, for Compare help.

### For the owner to decide

Each of these follows the ticket or README.md, or is left open by both, but could hurt a user. A season is
named by its seed, and the figures are at 100 futures.

1. **A rush can leave its own return late.** In season 2, turn on Chase daily and only end days: Milo Eriksen is
   filed on April 23. Rush him on March 22 as well, and he's filed on April 8, reopened by Pike Surveying's
   correction on April 21, and misses the deadline. The rush doesn't come back, as the ticket asks. Rushing him
   again on April 22 saves him. Of the 50,579 rushes, 425 ended with a later last filing than no rush would have,
   and 39 of those were late. The forecast can show it too: on March 22 of season 22, Rush takes Orchard Realty from
   53% to 52%. README.md said that a rush never files its return later, which holds only for the next filing.
2. **A correction in April 23's mail can make a filed return late, with no chance to extend it.** In season 20, turn on
   Chase daily and only end days. On the morning of April 23, Ben Sato has been filed since April 15. That day's mail
   leaves him and three others late, earning nothing. This befell a filed return in 34 of 200 such seasons.
3. **A killed browser loses its latest days.** I ended five days in a few seconds and killed Chromium. The page
   came back on March 22 in place of March 29, with no warning.
4. **A double click on Rush leaves nothing rushed.** In season 22, rush Priya Lindt, and then double-click Rush in
   Faye Okafor's file. The second click lands on Stop rushing, so both rushes are gone. Two Undos bring Priya's
   back. A double click on Remind or Extend acts just once.
5. **Compare help's "Best" can be worse than what's booked.** In season 22 with Chase daily on, end days until
   March 29, and book the preparer from April 7 and the assistant from April 8. Likely net fees are $60,460.
   Compare help has no row for that, and marks both helpers from April 12 as best, at $60,340.
6. **Play closes extensions without asking.** Press Play on April 16, and the day ends in a second, though End day
   would have asked first. It can't be undone.

README.md's question, whether a rush should take along the businesses that its return waits for, is still open.
