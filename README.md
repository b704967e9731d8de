# Tax Season Deadline Forecast

You run a small tax firm with 48 returns, one reviewer and five weeks to an invented deadline. Clients
send their documents in pieces, and owners' returns wait for their businesses'. The page plays out the
rest of the season hundreds of times, gives each return a chance of being on time, and names the
reminders that would unblock the most work.

Each day, send up to two reminders, hire help or put returns on extension, and watch the forecast move.
Then press **End day**, or **Play**. Click any return to see what's holding it up. At the end, the page
compares your season with the same one left alone. The season is saved in your browser.

You can also set a plan, which the forecast counts on: turn on **Chase daily**, and book help for a later
day. **Compare help** shows whom it would pay to book, and from when. And when one client matters most, press
**Rush** in their file to put their return on top of the pile.

It's a web page with no server, written in Stet. Stet's pages are experimental, and this one has only
been tried in Chromium.

    stet run --watch    # serves it at http://127.0.0.1:8080
    stet prove          # proves the claims
    stet test           # runs the tests, a few of which need Chromium
    stet release        # writes the site to site/dist

## An open question

**Should a rush take along the businesses that its return waits for?** Here it does, and they go just ahead of
it. The ticket wants a rushed return "filed as soon as the firm can manage", but also says that it goes "ahead of
businesses" and that "otherwise the order is as now". For an owner those clash, since she can't be reviewed until
her business is filed, and none of the ticket's cases rushes one. Moving her alone would leave her business in the
queue, and even take the preparers off it. In season 2, Tariq Reyes is filed on April 7 with no rush. Rushed on
April 5, he's filed on April 6, but it would be April 8 if he were moved alone. For a return with no business left
to wait for, the order is just as the ticket says. The choice is made in `urgency`, in rules/staff.stet.

## The rules it keeps

A proof here is about the calls that return. Indexes, sums and `require` lines that aren't proved are
checked as the page runs, and no claim says what the page draws.

**No return is filed before its documents are in and the returns that it depends on are filed.** This is
proved of every caseload, live or imagined. So is that a filed return has been fully prepared and
reviewed, that no move or day changes the documents and businesses that a return needs, and that a
document is marked as received just when it's in the day's mail. Which documents and businesses a return
starts with is only tested.

**A corrected document reopens every dependent return for review.** It's proved that each correction in
a day's mail reopens its own return and all that depend on it, however indirectly, and undoes no other
work. A reopened return keeps its preparation and loses all of its review. If it was filed, it can be
reviewed again as soon as its businesses are filed. One that's on extension stays there. It's also proved
that no return stands filed with a date before a correction to its own documents or its businesses'.

**Forecasts never use clients' hidden future behavior.** It's proved that the opening office has had
nothing from the hidden future but the first week's mail. And if two seasons differ only in what's hidden,
then after any move they still do and have the same forecast, unless it ended a day on which their mail
differed. The clients' real habits and the season left alone are proved to be withheld until the end, and
Undo never to take back a day.

The compiler keeps the hidden future and the seed private, and by the limits in package.stet it stops the
code in forecast/ from making, replaying or reading a season. That the page hands the forecast today's
office, and never shows one from a later day after a replay, is only tested. None of this stops someone
from reading the seed in their browser's storage.

**Running a forecast never alters the live season.** A forecast is a pure function of a copy of the
office, and the compiler checks a claim that the task which runs it never writes to storage, where the
season is kept. A page test checks it as well.

**An imagined future follows the same rules as the live season.** Both are proved to pass each day as
`Future.next_morning` does: first the plan, and then all of the mail. So if the clients behave as in one
of the futures and you only end days, the season ends as that future did, rush and all. A forecast is proved to
count the futures in which each return is on time or late, and each future's filed and late returns. How the
futures are drawn, turning those counts into percentages, and the figure for no plan are only tested.

**A rush never gives the firm more hours, and never loses work.** Whatever is rushed, it's proved that a day has
just its own hours, that no preparation is ever lost, and that only a correction undoes a review. It's proved that
the rushed return and the businesses that it waits for go ahead of all others whenever they're ready, each business
ahead of those that wait for it. A rush is proved to last until you move or stop it, its return is filed or
extended, or the deadline passes, and nothing but your own decision starts one. That a rush never files its return
later than it would have been is only tested, as are the marks on the page and the journal's entries.

**The plan never breaks a limit, and never acts on what the firm doesn't know.** It's proved that the plan
only reminds clients whom you could have, and only with Chase daily on, that it never takes a day past two
reminders, and that it leaves none unsent that could be. It passes over nobody who holds up more hours, or
as many and comes first by name. It hires just those who are booked to start in two working days, and changes
no return. Nobody is ever hired twice, or both hired and booked. Two seasons that differ only in what's
hidden get the same reminders and hires as a day ends, whatever its mail. The Chase panel's list of whom it
will remind, and the plan's entries in the journal, are only tested.

**Compare help never changes the season or the plan.** The compiler checks that the function which runs it
never writes to storage. It's proved that each option's starts can be booked, that putting an option in place
of your bookings changes nothing else, and that none has higher total fees than the one marked best, or the
same for lower wages. Which options there are, their figures, and the refusal to book from old ones are only
tested.

**After April 16, only a filed return that was reopened from then on can be extended, with those that
depend on it.** It's proved that a return is marked with the day just when the mail takes it from filed to
open, that a later request is accepted just when every return that it names is open and so marked, and that
it touches no others but their dependents. It's also proved that such a return can be extended on each
morning that it's still open, through April 23. The panel, the files and Play's stops are only tested.

**The end of the season quotes the forecast that March 22 really gave.** It's proved that the number of
futures that's given as March 22 ends is kept, that no later move changes it, and that the ending is handed
that number and the opening office. That the page gives the number that's chosen, and runs the same forecast
from them, is only tested. The limits in package.stet let no view run a forecast, which would freeze the page.

These are also proved:

- Each day the preparers and the reviewer work exactly that day's hours, unless they run out of returns
  that are ready. Apart from a rush, they take businesses first, and then whoever's documents were complete
  first. Ties are only tested.
- A decision is accepted just when the rules for reminders, hires, bookings, extensions and rushes allow it,
  and has just its own effect on the office. A refused one changes nothing. The limits and dates come from
  the code's constants, whose values are only tested.
- Extending a return extends all that depend on it and no others, and never takes back a filed one. An
  extended return stays extended, and gets no more work.
- A correction's entry in the journal names just the returns under it that had some review and aren't on
  extension. That it's made from that morning's caseload, and its wording, are only tested.
- No move changes the clients' hidden habits or luck.
- The live season is rebuilt from its seed and a list of moves, and each of those is played once, in order.
  That it's given all the saved moves, and the season left alone none of them, is only tested.
- At most a tenth of the values that an 8-in-10 range is made from lie beyond each of its ends.

Everything else is only tested. That includes how often documents and corrections come, the odds of each
habit, the advice on reminders and hires, the day on which a return is likely to be filed and what holds
it up, fees, the rest of the journal, End day's question, the List, and saving. One test checks that
chances come true about as often as they say, over 60 seasons. The forecast knows how the simulated habits
work, though not who has which, so it's better calibrated than one for a real firm would be.

## What the brief left open

- A forecast supposes that your plan is carried out, and that you do nothing more. It always draws its futures
  from the same seed, so a figure moves only when something has happened, or you ask for a different number of
  futures. "Left alone" and the quoted March 22 forecast have no plan and no rush.
- The plan acts as each day ends, before its mail, by ordinary reminders and hires. It never extends. A change
  of plan is a decision, unless it would change nothing. A replay, a new firm and an older save have no plan.
- Chase daily uses the reminders that you've left, on those who hold up the most hours: their own preparation
  and review, and the review of each open return that depends on theirs. Ties go alphabetically.
- A helper can be booked to start from two working days ahead through April 23, and is hired at the end of the
  day two working days before that. Hiring by hand drops the booking, so a booked helper's "on time" gain is
  that of hiring today instead.
- Compare help tries no more help, each helper who isn't hired and both, from the earliest day and each later
  Monday, in place of your bookings. The best has the highest average fees before rounding, then the lowest
  wages, and then comes first in the list. It pauses Play. Once the season or the number of futures has
  changed, its figures are taken down until you compare again. If its worker can't load, it says that it
  couldn't be run.
- A reminder's worth is the hours of preparation and review that it frees within five working days, and
  that would otherwise have stayed blocked. The four best are named. Those hours leave out the plan, but the
  "on time" gain beside them follows it.
- Businesses go first in each queue, and then whoever's documents were complete first. An owner's return
  can be prepared while it waits for a business, but not reviewed.
- One open return at a time can be rushed, for free, and rushing another moves the rush. From that day it goes
  first in each queue that it's ready for, behind only the businesses that it waits for, and work that's set
  aside keeps its hours. Of those businesses, one that another waits for goes first. Only the return itself is
  marked as rushed, and a search of the List for "rushed" finds it.
- A rush ends when you stop it, when its return is filed or extended, even along with a business, and when the
  deadline passes. A correction doesn't bring it back, and doesn't end one that's still on. "Stop rushing" names
  its return, so it does nothing if another tab has moved the rush.
- Rushing and stopping are decisions, and not part of the plan. Every forecast counts the rush, as do Compare help
  and the figure without the plan. A replay, a new firm and an older save have none.
- A reopened return needs its whole review again, and is late if it doesn't get that by the deadline.
- Extensions close on April 16, a week before the deadline, or else you could extend every straggler on the
  last day. An extended return keeps 60% of its fee and gets no more work. A late one earns nothing.
- A return that a correction takes from filed back to open, in the mail of April 16 or later, can still be
  extended while it's open, through April 23. It takes along all that depend on it, even one that was never
  filed. A request that names any other return is refused whole. April 23's own mail comes too late.
- After April 16 the Extend panel lists every such return, a banner counts them and leads there, and Play stops
  on a morning that brings a new one.
- On April 16, if any return is open, End day asks first, and ends no day if another tab changes the season
  meanwhile. No other day asks, and nor does Play.
- "Was the forecast right?" quotes March 22's forecast from before any decision, at the number of futures
  that was chosen when that day ended. A season that was saved without that number uses 400.
- After the deadline, the List says which returns were late, puts them first and can be filtered to them.
- The journal says that a correction reopened each return under it that had any review that morning, unless
  it's on extension. So two corrections on one day can name the same return.
- Hired help never reviews. An assistant gives the one reviewer two more hours a day.
- Undo takes back today's decisions, but never a day.
- While a forecast is being run, the last one's figures stay up, faded. A return that it had on extension
  shows no chance until the new one comes.
- Tabs share one season, and Play stops when another tab changes it. Play goes on in a hidden tab.
- The season is in ordinary browser storage, so a browser that's killed can lose the last minute of moves.
- If the saved season can't be read, the page says so and opens the first one. At the next move, the old
  text is kept in the browser's storage as `season.unread`.

## The code

| In site/src | |
|-|-|
| rules/ | The firm and its clients, with no page in it. caseload.stet, mail.stet, office.stet, planner.stet, season.stet and staff.stet have the main claims |
| forecast/ | Beliefs about clients, the futures, the advice and the comparison of help |
| game.stet, forecaster.stet, autoplay.stet, spotlight.stet | The page's state |
| views/ | Each part of the page, beside its styles and tests |

The page uses Stet's look, data table, dialogs, tabs, toasts, tooltips, shortcuts, list keys and icons.
The map isn't an extra/tree_view, because an owner can have two businesses, and it reflows in place of
needing extra/zoomable. Undo drops the last saved move, so extra/undo's copies aren't needed. Stet has no
part for charts, so those are drawn by hand.
