# Tax Season Deadline Forecast

This page shows which of a small tax firm's returns will miss the deadline, and what you can do about it. You run the
firm, with 48 returns, one reviewer and five weeks to go. Clients send their documents in pieces, and owners' returns
wait for their businesses'. The page plays out the rest of the season hundreds of times, gives each return a chance of
being on time, and names the reminders that would unblock the most work. The firm and its deadline are invented.

## Play a season

The page is written in Stet and has no server. Run `stet run --watch`, and open http://127.0.0.1:8080. A first visit
always opens the same season, on March 22, so you can follow along:

1. The forecast says that about 13 returns will miss the deadline, from 8 to 19, and that likely net fees are $47,420.
2. Turn on Chase daily, which sends each day's reminders for you. Now it says about 11, from 6 to 17, and $52,870.
3. Press Compare help. It says "Best: both helpers from Apr 5.", with 1.8 late and $59,780. Press Book in that row.
4. Press End day until the deadline has passed. April 16 asks first, so answer End the day.
5. You finish with 44 on time, 4 late and $55,800. Left alone, it would have been 31, 17 and $39,300, so the page says
   "Your choices earned the firm $16,500."

You can also click any return to see what's holding it up, and remind, extend or rush it from there. Play ends the days
for you, and "?" opens the guide.

## What is proved

Each row is about one section of [the rules](#the-rules). Whatever isn't listed as proved is only tested.

| Subject | Proved | Only tested |
|-|-|-|
| The work | Its rule in bold, each day's hours and the order of the queues | Ties in a queue, what each return starts out needing, and how often mail comes |
| Corrections | Its rule in bold, what a return keeps and loses, and whom the journal names | That the journal goes by that morning's reviews |
| Decisions | When each is accepted, what it changes, and what Undo takes back | Fees and wages |
| Extensions | Its rule in bold, when you can extend, and whom that takes along | The panel, the banner, the question and where Play stops |
| Rushing a return | Both rules in bold, and when a rush starts and ends | That it never puts off its return's next filing |
| The plan | Its rule in bold, and whom it reminds and hires | The list of whom it will remind |
| The forecast | Its three rules in bold, the counts of filed and late returns, and how a range is cut | That it's given today's firm, even in a replay, how futures are drawn, the figures made from those counts, and the advice |
| Compare help | Both rules in bold, the ranking by fees and wages, and that each option can be booked | Which options there are, the averages shown, and the refusal to book from old ones |
| The end of the season | What's withheld until then, and that March 22's firm and number of futures are kept for it | That this is the number you chose, and that the same forecast is run again |
| Saving and tabs | That each move in a list is replayed once and in order, against the same hidden future | That the right moves are saved and replayed, and all that concerns tabs |
| Keys, clicks and colors | Nothing | Everything |

No proof covers what the page draws, or the limits and dates in the code's constants. Nor does one rule out a step
stopping with an error, since unproved indexes, sums and `require` lines are checked as the page runs. That forecasts
and Compare help change nothing rests on the compiler's check that their code never writes to storage.

## The rules

The rules in bold must always hold.

### The work

- **No return is filed before its documents are in and the returns that it depends on are filed,** or before it's fully
  prepared and reviewed. While it waits for a business, it can be prepared but not reviewed.
- What a return needs never changes, and a document is in just when it has come in the mail.
- Each day the preparers work ten hours and the reviewer five, unless they run out of returns that are ready. A temp
  preparer adds six hours. Hired help never reviews, but an assistant gives the reviewer two more.
- Apart from a rush, each queue takes businesses first, and then whoever's documents were complete first.

### Corrections

- **A corrected document reopens every dependent return for review.** That's its own and all that depend on it, however
  indirectly, and no others. So no filing predates a correction to that return or its businesses.
- A reopened return keeps its preparation and loses all of its review, and is late unless it gets that again by the
  deadline. If it was filed, it's ready for review as soon as its businesses are filed. One on extension stays there.
- The journal says that a correction reopened each return under it that had any review that morning, unless it's on
  extension. So two corrections on one day can name the same return.

### Decisions

- Every move but ending a day is a decision. It's accepted just when its rules allow, and has no effect but its own. A
  refused one changes nothing.
- You have two reminders a day, and can hire each helper once.
- Undo takes back today's decisions, but never a day.

### Extensions

- An extended return keeps 60% of its fee, stays extended and gets no more work. A late one earns nothing.
- Extending a return extends all that depend on it and no others, and never takes back a filed one.
- Extensions close on April 16, and if any return is open then, End day asks first. No other day asks, and nor does
  Play.
- **After April 16, you can only extend a filed return that was reopened on or after that day, with those that depend on
  it,** even if they were never filed. You can do so on each morning that it's open, through April 23, so that day's own
  mail comes too late. A request that names any other return is refused whole.
- The Extend panel then lists every such return, a banner counts them and leads there, and Play stops on a morning that
  brings a new one.

### Rushing a return

- You can rush one open return at a time, for free, and rushing another moves the rush. Only you can start one.
- **A rush takes along the businesses that its return waits for.** From that day they all go first in each queue that
  they're ready for, each business ahead of those that wait for it.
- **A rush never gives the firm more hours, and never loses work.** Work that's set aside keeps its hours, and only a
  correction undoes a review. Nor does a rush put off its return's next filing.
- A rush ends when you stop it, when its return is filed or extended, even along with a business, and when the deadline
  passes. A correction doesn't end a rush, and doesn't bring one back.
- Only the return itself is marked as rushed, and a search of the List for "rushed" finds it.

### The plan

- The plan is Chase daily and your bookings, and a rush is no part of it. It acts as each day ends, by ordinary
  reminders and hires, and never extends or changes a return. A change of plan that would change nothing isn't a
  decision.
- **The plan never breaks a limit, and never acts on what the firm doesn't know,** not even that day's mail.
- With Chase daily on, it uses all the reminders that you've left, on the clients you could remind who hold up the most
  hours. Those are their own preparation and review, and the review of each open return that depends on theirs. Ties go
  alphabetically.
- A helper can be booked to start from two working days ahead through April 23, and is hired at the end of the day two
  working days before that. Nobody is both hired and booked, since hiring by hand drops the booking. So a booked
  helper's "on time" gain is that of hiring today instead.

### The forecast

- **Forecasts never use clients' hidden future behavior.** You start out knowing only the first week's mail. Two seasons
  that differ only in what's hidden give the same forecast, move for move, until their mail differs. A replay never
  shows a forecast from a later day.
- **Running a forecast never alters the live season.**
- **An imagined future follows the same rules as the live season.** In both, a day is the plan, then the mail, then the
  work. So if the clients behave as in one future and you only end days, the season ends as that future did.
- A forecast supposes that your plan and your rush are carried out, and that you do nothing more. The figure without the
  plan still counts the rush. Futures are always drawn from the same seed, so a figure moves only when something has
  happened, or you ask for another number of futures.
- In an "8 in 10" range, at most a tenth of the futures fall below it, and at most a tenth above.
- A reminder's worth is the hours of preparation and review that it frees within five working days, and that would
  otherwise have stayed blocked. The four best are named. Those hours leave out the plan, but the "on time" gain beside
  them follows it.
- While a forecast is being run, the last one's figures stay up, faded. A return that it had on extension shows no
  chance until the new one comes.
- "Today's moves" says "no change" of a figure that would show as 0.0 or $0.

### Compare help

- Compare help tries no more help, each helper who isn't hired, and both, from the earliest day and each later Monday.
  Each option replaces your bookings and nothing else. If your bookings aren't an option, they get the first row, "Your
  bookings", which can't be booked but can be the best.
- **Compare help's Best never has lower likely net fees than your present bookings.** Rows are ranked by average net
  fees before rounding, then by the lowest wages, and then by their order. Dates that it doesn't try may do better.
- **Compare help never changes the season or the plan,** until you press Book. Opening it pauses Play.
- Once the season or the number of futures has changed, its figures are taken down until you compare again. If its
  worker can't load, it says that it couldn't be run.

### The end of the season

- The clients' real habits and the season left alone are withheld until the deadline has passed. That season has none of
  your decisions, plan or rush.
- **The end of the season quotes the forecast that March 22 gave before any decision.** It uses the number of futures
  that was chosen when that day ended, or 400 for a season that was saved without one.
- The List then says which returns were late, puts them first and can be filtered to them.

### Saving and tabs

- The season is saved in your browser, as a seed and a list of moves. No move changes the clients' hidden habits or
  luck. A replay, a new firm and a save from before plans and rushes start with neither.
- If the save can't be read, the page says so and opens the first season. At the next move, the old text is kept in the
  browser's storage as `season.unread`.
- Tabs share one season, and Play stops when another tab changes it. Play goes on in a hidden tab.
- **Your answer to a question never acts on a season that another tab has changed since it was asked.** Start over, End
  the day and Extend them then change nothing, and say so. A change that was made and then undone counts too, unless
  this tab was frozen all the while.
- New season asks first if the saved season is under way, even in a tab that has missed its start. A tab that has missed
  another's move refuses to replay, and its Stop rushing does nothing if the rush has moved.

### Keys, clicks and colors

- **A key that's typed in a menu or a field never ends a day, starts Play or undoes a decision.** While a menu is open,
  no shortcut works, wherever the focus is. A space that follows a letter, as in "S corporation", leaves the menu open.
- A double click acts once on Remind, Rush, Stop rushing, Play and Pause. End day, Undo and the Chase daily switch count
  both clicks.
- **In high contrast, the dots, bars and charts tell what they do in ordinary colors.** Each has the class `graphic`,
  which keeps its green, amber and red, and takes other colors from your theme.

## Known limits

- The first reminder that's named can make things worse, since reminders are ranked by the work that they unblock. Its
  row then shows the loss, such as "−0.7 on time".
- A rushed return that's filed and then reopened can end up later than with no rush, and even miss the deadline, unless
  you rush it again.
- After the deadline, New season drops the finished season without a question, and there's no way back to that firm.
- The top bar can cover what you've moved to, such as a tile that's reached by Shift+Tab, or the Extend panel's heading
  in a short window.
- A browser that's killed can lose the last minute of moves.
- Anyone can read the seed in their browser's storage, and work out the hidden future from it.
- One test finds that chances come true about as often as they say, over 60 seasons. But the forecast knows how the
  simulated habits work, though not who has which, so one for a real firm would do worse.
- Stet's pages are experimental, and this one has only been tried in Chromium. High contrast is tested in Chromium's
  emulation, and not in a real Windows theme. There the lines of the Map and the fan chart were only checked by eye.

## The code

    stet prove          # proves the claims
    stet test           # runs the tests, a few of which need Chromium
    stet test --scripts # also runs test/high_contrast.py, which needs Python too
    stet release        # writes the site to site/dist

| In site/src | What it has |
|-|-|
| rules/ | The firm and its clients, with no page in it. The main claims are in caseload, mail, office, planner, season and staff |
| rules/status.stet | A return's stage, and whether it's late or reopened, for every view |
| forecast/ | Beliefs about clients, the futures, the advice and the comparison of help |
| game.stet, forecaster.stet, autoplay.stet, spotlight.stet | The page's state |
| app.stet, views/ | The layout, and each part of the page beside its styles |
| views/keyboard.stet | The shortcuts, and when they're ignored |
| views/other_tabs.stet | How a control gives way to another tab. Read it before you add a button |

Tests are in a file that's named for their subject, so rules/rush.tests has the rules of a rush, and views/rush.tests
has what the page shows of one. They share dates such as `april(16)` from rules/calendar.tests, moves and clients' ids
from rules/moves.tests, small firms from rules/samples.tests, and ways to use the page from visits.tests.

The hidden future and the seed are private. The limits in package.stet keep the forecast's code away from the season,
let no view run a forecast, which would freeze the page, and let only views/questions.stet ask a question.

The page uses Stet's look, data table, dialogs, tabs, toasts, tooltips, shortcuts, list keys and icons. The map isn't an
extra/tree_view, because an owner can have two businesses, and it reflows in place of needing extra/zoomable. Undo drops
the last saved move, so extra/undo's copies aren't needed. Stet has no part for charts, so those are drawn by hand.
