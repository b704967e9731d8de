# Tax Season Deadline Forecast

You run a small tax firm with 48 returns, one reviewer and five weeks to an invented deadline. Clients
send their documents in pieces, and owners' returns wait for their businesses'. The page plays out the
rest of the season hundreds of times, gives each return a chance of being on time, and names the
reminders that would unblock the most work.

Each day, send up to two reminders, hire help or put returns on extension, and watch the forecast move.
Then press **End day**, or **Play**. Click any return to see what's holding it up. At the end, the page
compares your season with the same one left alone. The season is saved in your browser.

You can also set a plan, which the forecast counts on: turn on **Chase daily**, and book help for a later
day. **Compare help** shows whom it would pay to book, and from when. And when one client matters most, press
**Rush** in their file to put their return on top of the pile.

It's a web page with no server, written in Stet. Stet's pages are experimental, and this one has only
been tried in Chromium.

    stet run --watch    # serves it at http://127.0.0.1:8080
    stet prove          # proves the claims
    stet test           # runs the tests, a few of which need Chromium
    stet test --scripts # also checks high contrast, which needs Python too
    stet release        # writes the site to site/dist

## The rules it keeps

The proofs are about the firm's rules and the forecast. What the page draws, and the limits and dates that are set
in the code's constants, are only tested. A proof also doesn't rule out a step stopping with an error: indexes, sums
and `require` lines that aren't proved are checked as the page runs.

**No return is filed before its documents are in and the returns that it depends on are filed.** This is
proved of the live season and of every imagined one. It's also proved that a filed return has been fully prepared
and reviewed, that a document counts as received just when it has come in the mail, and that the documents and
businesses that a return needs never change. Which ones it starts with is only tested.

**A corrected document reopens every dependent return for review.** It's proved that each correction reopens its
own return and all that depend on it, however indirectly, and undoes no other work. A reopened return keeps its
preparation and loses all of its review. If it was filed, it can be reviewed again as soon as its businesses are
filed. One that's on extension stays there. It's also proved that a filed return's date is never earlier than a
correction to its own documents or its businesses'.

**Forecasts never use clients' hidden future behavior.** It's proved that you start out knowing nothing of that but
the first week's mail. From then on, two seasons that differ only in what's hidden give the same forecast, move for
move, until their mail differs. It's also proved that the clients' real habits and the season left alone are
withheld until the end, and that Undo never takes back a day.

The compiler keeps the hidden future and the seed private, and the limits in package.stet stop the forecast's code
from making, replaying or reading a season. It's only tested that the forecast is given what the firm knows today,
and that a replay never shows a forecast from a later day. Anyone can still read the seed in their browser's storage.

**Running a forecast never alters the live season.** A forecast works on a copy of what the firm knows. The
compiler checks that the code which runs it never writes to storage, where the season is kept.

**An imagined future follows the same rules as the live season.** It's proved that both pass each day in the same
way: first the plan, then the mail, then the work. So if the clients behave as in one of the futures and you only end
days, the season ends as that future did, rush and all. It's also proved that a forecast rightly counts the futures
in which each return is on time or late, and the filed and late returns in each future. How the futures are drawn,
the percentages and the figure without the plan are only tested.

**A rush takes along the businesses that its return waits for.** An owner can't be reviewed until those are filed,
so moving her alone would only take the preparers off them. It's proved that the rushed return and those businesses go
first whenever they're ready, each business ahead of those that wait for it.

**A rush never gives the firm more hours, and never loses work.** It's proved that a rush adds no hours to a day,
that no preparation is ever lost, and that only a correction undoes a review. Only you can start a rush, and it lasts
until you move or stop it, its return is filed or extended, or the deadline passes. That's proved too.

That a rush never puts off its return's next filing is only tested. It promises nothing after that: if a correction
reopens the return, it can end up later than with no rush, and even miss the deadline, unless you rush it again.

**The plan never breaks a limit, and never acts on what the firm doesn't know.** It's proved that the plan only
sends reminders with Chase daily on, and only to clients whom you could have reminded. It sends as many as it can,
up to the day's two, to those who hold up the most hours, with ties going by name. It hires just those who are booked
to start in two working days, and changes no return. Nobody is ever hired twice, or both hired and booked. Its
reminders and hires don't depend on anything that's hidden, even that day's mail.

**Compare help never changes the season or the plan.** The compiler checks that the code which runs it never writes
to storage. It's proved that each option can be booked, and that trying one replaces your bookings and nothing else.
It's also proved that the best has the highest net fees of the rows, and the lowest wages in a tie. Dates that it
doesn't try may do better. Which options there are, their figures, and the refusal to book from old ones are only tested.

**Compare help's Best never has lower likely net fees than your present bookings.** This is proved of the total over
the futures, against the forecast of the firm as it stands. That the page shows those totals' averages is only tested.

**After April 16, you can only extend a filed return that was reopened on or after that day, with those that depend
on it.** It's proved that no other return can be extended then, and that such a return can be, on each morning that
it's still open, through April 23. A correction in April 23's own mail comes too late for that. That Play stops for
these returns is only tested.

**The end of the season quotes the forecast that March 22 gave before any decision.** It's proved that the number of
futures is saved as March 22 ends, that no later move changes it, and that the ending is given that number and the
firm as it stood that morning. It's only tested that this is the number you chose, and that the same forecast is run
from them.

**A key that's typed in a menu or a field never ends a day, starts Play or undoes a decision.** While a menu is open,
no shortcut works, wherever the focus is. A space that follows a letter, as in "S corporation", leaves the menu open.
This is only tested.

**Your answer to a question never acts on a season that another tab has changed since it was asked.** Start over, End
the day and Extend them then change nothing, and say so. The limits in package.stet let only views/questions.stet
open such a question, and its check is only tested. A change that was made and then undone counts too, unless this tab
was frozen all the while and so finds the season just as it left it.

**In high contrast, the dots, bars and charts tell what they do in ordinary colors.** Each has the class `graphic`, so it
keeps its green, amber and red, and takes its other colors from your theme. Stet's page tests can't turn high contrast
on, so test/high_contrast.py checks this in Chromium's emulation of it, light and dark. The lines of the Map and the
fan chart were only checked by eye, and nothing has been tried in a real Windows theme.

These are also proved:

- Each day the preparers and the reviewer work exactly that day's hours, unless they run out of returns
  that are ready. Apart from a rush, they take businesses first, and then whoever's documents were complete
  first. Ties are only tested.
- A decision is accepted just when the rules for reminders, hires, bookings, extensions and rushes allow it,
  and has no effect but its own. A refused one changes nothing.
- Extending a return extends all that depend on it and no others, and never takes back a filed one. An
  extended return stays extended, and gets no more work.
- A correction's entry in the journal names just the returns that it reopened which had some review and aren't on
  extension. That it goes by that morning's reviews is only tested.
- No move changes the clients' hidden habits or luck.
- A season is rebuilt from its seed and a list of moves, each played once and in order. It's only tested that the
  live season gets all of your saved moves, and the season left alone none of your decisions.
- In an "8 in 10" range, at most a tenth of the figures fall below it, and at most a tenth above. That these are
  the right figures from each future is only tested.

Everything else is only tested. That includes how often documents and corrections come, the odds of each
habit, the advice on reminders and hires, the list of whom the plan will remind, the day on which a return is likely
to be filed and what holds it up, fees, the rest of the journal, End day's question, and saving. One test checks that
chances come true about as often as they say, over 60 seasons. The forecast knows how the simulated habits
work, though not who has which, so it's better calibrated than one for a real firm would be.

## What the brief left open

- A forecast supposes that your plan is carried out, and that you do nothing more. It always draws its futures
  from the same seed, so a figure moves only when something has happened, or you ask for a different number of
  futures. "Left alone" and the quoted March 22 forecast have no plan and no rush.
- The plan acts as each day ends, before its mail, by ordinary reminders and hires. It never extends. A change
  of plan is a decision, unless it would change nothing. A replay, a new firm and an older save have no plan.
- Chase daily uses the reminders that you've left, on those who hold up the most hours: their own preparation
  and review, and the review of each open return that depends on theirs. Ties go alphabetically.
- A helper can be booked to start from two working days ahead through April 23, and is hired at the end of the
  day two working days before that. Hiring by hand drops the booking, so a booked helper's "on time" gain is
  that of hiring today instead.
- Compare help tries no more help, each helper who isn't hired and both, from the earliest day and each later
  Monday, in place of your bookings. If those aren't one of the options, they get the first row, "Your bookings",
  which can't be booked but can be the best. The best has the highest average fees before rounding, then the lowest
  wages, and then comes first in the list. It pauses Play. Once the season or the number of futures has
  changed, its figures are taken down until you compare again. If its worker can't load, it says that it
  couldn't be run.
- A reminder's worth is the hours of preparation and review that it frees within five working days, and
  that would otherwise have stayed blocked. The four best are named. Those hours leave out the plan, but the
  "on time" gain beside them follows it.
- Businesses go first in each queue, and then whoever's documents were complete first. An owner's return
  can be prepared while it waits for a business, but not reviewed.
- One open return at a time can be rushed, for free, and rushing another moves the rush. From that day it goes
  first in each queue that it's ready for, behind only the businesses that it waits for, and work that's set
  aside keeps its hours. Of those businesses, one that another waits for goes first. Only the return itself is
  marked as rushed, and a search of the List for "rushed" finds it.
- A rush ends when you stop it, when its return is filed or extended, even along with a business, and when the
  deadline passes. A correction doesn't bring it back, and doesn't end one that's still on. "Stop rushing" names
  its return, so it does nothing if another tab has moved the rush.
- Rushing and stopping are decisions, and not part of the plan. Every forecast counts the rush, as do Compare help
  and the figure without the plan. A replay, a new firm and an older save have none.
- A reopened return needs its whole review again, and is late if it doesn't get that by the deadline.
- Extensions close on April 16, a week before the deadline, or else you could extend every straggler on the
  last day. An extended return keeps 60% of its fee and gets no more work. A late one earns nothing.
- A return that a correction takes from filed back to open, in the mail of April 16 or later, can still be
  extended while it's open, through April 23. It takes along all that depend on it, even one that was never
  filed. A request that names any other return is refused whole. April 23's own mail comes too late.
- After April 16 the Extend panel lists every such return, a banner counts them and leads there, and Play stops
  on a morning that brings a new one.
- On April 16, if any return is open, End day asks first. No other day asks, and nor does Play.
- "Was the forecast right?" quotes March 22's forecast from before any decision, at the number of futures
  that was chosen when that day ended. A season that was saved without that number uses 400.
- After the deadline, the List says which returns were late, puts them first and can be filtered to them.
- The journal says that a correction reopened each return under it that had any review that morning, unless
  it's on extension. So two corrections on one day can name the same return.
- Hired help never reviews. An assistant gives the one reviewer two more hours a day.
- A double click acts once on Rush, Stop rushing, Play and Pause, as it does on Remind. End day, Undo and the Chase
  daily switch count both clicks.
- Undo takes back today's decisions, but never a day.
- "Today's moves" says "no change" of a figure that would show as 0.0 or $0.
- While a forecast is being run, the last one's figures stay up, faded. A return that it had on extension
  shows no chance until the new one comes.
- Tabs share one season, and Play stops when another tab changes it. Play goes on in a hidden tab.
- New season asks first if the saved season is under way, even in a tab that has missed its start. A tab that has
  missed another's move refuses to replay.
- The season is in ordinary browser storage, so a browser that's killed can lose the last minute of moves.
- If the saved season can't be read, the page says so and opens the first one. At the next move, the old
  text is kept in the browser's storage as `season.unread`.

## The code

| In site/src | |
|-|-|
| rules/ | The firm and its clients, with no page in it. caseload.stet, mail.stet, office.stet, planner.stet, season.stet and staff.stet have the main claims |
| forecast/ | Beliefs about clients, the futures, the advice and the comparison of help |
| game.stet, forecaster.stet, autoplay.stet, spotlight.stet | The page's state |
| views/ | Each part of the page, beside its styles and tests |

The limits in package.stet let no view run a forecast, which would freeze the page.

The page uses Stet's look, data table, dialogs, tabs, toasts, tooltips, shortcuts, list keys and icons.
The map isn't an extra/tree_view, because an owner can have two businesses, and it reflows in place of
needing extra/zoomable. Undo drops the last saved move, so extra/undo's copies aren't needed. Stet has no
part for charts, so those are drawn by hand.
