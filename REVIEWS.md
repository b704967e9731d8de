# Reviews

Since these were written, the bug in high contrast and points 4, 5, 7 and 8 have been fixed, and the owner has ruled
that a rush takes its return's businesses along. The other points stand.

## 2027-01-09, after Rush

**I found no bug in the program.** One sentence of README.md was wrong, which is the first item below.

I read the rules, the forecast and the views, and played the built page in Chromium. I tried:

- Rushing each open return on each day of 24 seasons: with no plan, with Chase daily, and with both helpers as
  well. That's 50,579 rushes, and none put off its return's next filing.
- 500 seasons of random moves with no rush, before and after the ticket. They play out the same.
- Greta Walsh's figures in the ticket's case 5, and a rush on a phone.
- Double clicks, keys pressed over each dialog and file, and the List's sort and filters across the deadline and a replay.
- A tab that's frozen, or left and returned to by Back, while another starts a new firm. It catches up.
- Full storage, a save that's cut short, and a save of 5,000 moves.
- Quick days and repeated comparisons at 2,000 futures. The longest wait was 7 s, for Compare help.

### For the owner to decide

Each of these follows the ticket or README.md, or is left open by both, but could hurt a user. A season is
named by its seed, and the figures are at 100 futures.

1. **A rush can leave its own return late.** In season 2, turn on Chase daily and only end days: Milo Eriksen is
   filed on April 23. Rush him on March 22 as well, and he's filed on April 8, reopened by Pike Surveying's
   correction on April 21, and misses the deadline. The rush doesn't come back, as the ticket asks. Rushing him
   again on April 22 saves him. Of the 50,579 rushes, 425 ended with a later last filing than no rush would have,
   and 39 of those were late. The forecast can show it too: on March 22 of season 22, Rush takes Orchard Realty from
   53% to 52%. README.md said that a rush never files its return later, which holds only for the next filing.
2. **A correction in April 23's mail can make a filed return late, with no chance to extend it.** In season 20, turn on
   Chase daily and only end days. On the morning of April 23, Ben Sato has been filed since April 15. That day's mail
   leaves him and three others late, earning nothing. This befell a filed return in 34 of 200 such seasons.
3. **A killed browser loses its latest days.** I ended five days in a few seconds and killed Chromium. The page
   came back on March 22 in place of March 29, with no warning.
4. **A double click on Rush leaves nothing rushed.** In season 22, rush Priya Lindt, and then double-click Rush in
   Faye Okafor's file. The second click lands on Stop rushing, so both rushes are gone. Two Undos bring Priya's
   back. A double click on Remind or Extend acts just once.
5. **Compare help's "Best" can be worse than what's booked.** In season 22 with Chase daily on, end days until
   March 29, and book the preparer from April 7 and the assistant from April 8. Likely net fees are $60,460.
   Compare help has no row for that, and marks both helpers from April 12 as best, at $60,340.
6. **Play closes extensions without asking.** Press Play on April 16, and the day ends in a second, though End day
   would have asked first. It can't be undone.

README.md's question, whether a rush should take along the businesses that its return waits for, is still open.

## 2027-01-09, a second look

**I found one bug, in how the Map is drawn in high contrast.** I found none in the rules, the forecast or saving.

### The bug

**In high contrast, the Map shows every document as missing.**

- **Input:** turn on forced colors, light or dark, as Windows' contrast themes do, and open March 22 of season 22. I
  used Chromium's emulation of `forced-colors: active`.
- **Right answer:** Kestrel Print's tile reads ●○●, as it does in ordinary colors. Two of its three documents are in,
  and the legend says "● in, ○ missing".
- **What it did:** the tile reads ○○○ under that same legend. Alder Mill's does too, while the Chase panel says "Owes
  1 document". 25 of the 48 returns have a filled dot to lose that morning. In a file, the chart "The day it's filed,
  across the futures" is blank as well.

### What I tried

I read the rules, the forecast and the views, and went where the last review hadn't:

- About 4,300 random steps in Chromium, in firms with random seeds. At 322 points I compared the page with a newly
  opened tab, and their text, colors and chart always matched.
- The forecast against what then happened, in 1,000 seasons at 2,000 futures, from March 22 and April 16, with and
  without Chase daily. The "8 in 10" range held in 83% to 90% of them, and the average number late was off by under 0.2.
- Extending all the long shots on April 16 of 200 seasons, with and without Chase daily. It never lowered the likely fees.
- The first reminder that's named, on each day of 60 seasons.
- Storage that's blocked or cleared, and full storage through Compare help and April 16's question.
- A worker that can't load and then can, going offline, and another tab jumping to the end of a season.
- Enter held down, typing in selects and menus, and double clicks that open or close a dialog, at six window sizes.
- Widths from 320 px, a phone on its side, dark mode and high contrast.

### For the owner to decide

These come on top of the six above, which are still open.

7. **Typing in one of the List's menus plays the season.** On March 22, open the Kind filter and type "personal", as
   you might to pick that choice. The P starts Play and the E ends the day. Five seconds later it was March 31, with
   the menu still open, and days can't be undone. Stage and Columns do the same. The search box and the selects don't.
8. **"Start over" can wipe a season that it didn't ask about.** In a season that's under way, press New season and
   leave the question open. In a second tab, start a new firm and play it to March 30. Press Start over in the first
   tab, and that new firm is gone for good. The questions for End day and Extend both refuse once another tab has moved.
9. **The first reminder that's named can make things worse.** In season 38, only end days until April 20. Orchard
   Realty heads the Chase panel, and reminding it gives "0.7 more late, and $270 less in fees" at 100 futures. Its row
   does say "−0.7 on time", and the spec ranks by work unblocked. With no plan, the first row showed a loss on 228 of
   1,499 mornings.
10. **A finished season is dropped without a question.** After the deadline, one click on the New season icon, which
    looks like a reload, replaces the result. The page has no way back to that firm, even to replay it.
11. **The top bar can cover what you've moved to.** At 1280 by 800, Shift+Tab back through the Map puts the focus on
    a tile that's wholly under the bar. At 667 by 375, "Go to Extend" leaves the panel's heading under it.
