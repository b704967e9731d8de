# Tax Season Deadline Forecast

You run a small tax firm with 48 returns, one reviewer and five weeks to an invented deadline. Clients
send their documents in pieces, and owners' returns wait for their businesses'. The page plays out the
rest of the season hundreds of times, gives each return a chance of being on time, and names the
reminders that would unblock the most work.

Each day, send up to two reminders, hire help or put returns on extension, and watch the forecast move.
Then press **End day**, or **Play**. Click any return to see what's holding it up. At the end, the page
compares your season with the same one left alone. The season is saved in your browser.

It's a web page with no server, written in Stet. Stet's pages are experimental, and this one has only
been tried in Chromium.

    stet run --watch    # serves it at http://127.0.0.1:8080
    stet prove          # proves the claims
    stet test           # runs the tests, a few of which need Chromium
    stet release        # writes the site to site/dist

## The rules it keeps

**No return is filed before its documents are in and the returns that it depends on are filed.** This is
proved of every caseload, live or imagined. So is that a filed return has been fully prepared and
reviewed, and that a ready return is filed when it's given its hours of review.

**A corrected document reopens every dependent return for review.** It's proved that a correction unfiles
its own return and all that depend on it, however indirectly, sets their reviews back to nothing, and
changes no other return. That each correction in the mail is passed to that step is only tested.

**Forecasts never use clients' hidden future behavior.** The compiler keeps this, and there's no claim for
it. The hidden future is a private field of the season, and a forecast is a pure function of the
`Office`, which is what the firm knows. package.stet stops the forecast's code from making or replaying a
season. It's proved that `true_habits`, which tells the page what clients are really like, gives nothing
until the season is over.

**Running a forecast never alters the live season.** The compiler keeps this too, since a forecast gets a
copy and can't reach the page's state or storage. A page test checks it as well.

These are also proved:

- Extending a return extends all that depend on it and no others, and never takes back a filed one.
- No decision changes a return after extensions have closed, and a refused one changes nothing.
- A round of review adds no more hours than it's given. Giving it the right hours each day is only tested.
- No move changes the clients' hidden habits or luck.

Everything else is only tested. That includes the forecast's numbers, the ranking of reminders, the order
of the queues, fees, and all that the page shows. One test checks that chances come true about as often
as they say, over 60 seasons. The forecast knows how the simulated habits work, though not who has which,
so it's better calibrated than one for a real firm would be.

## What the brief left open

- A forecast supposes that you do nothing more. It always draws its futures from the same seed, so a
  figure moves only when something has happened, or you ask for a different number of futures.
- A reminder's worth is the hours of preparation and review that it frees within five working days, and
  that would otherwise have stayed blocked. The four best are named.
- Businesses go first in each queue, and then whoever's documents were complete first. An owner's return
  can be prepared while it waits for a business, but not reviewed.
- A reopened return needs its whole review again, and is late if it doesn't get that by the deadline.
- Extensions close a week before the deadline, or else you could extend every straggler on the last day.
  An extended return keeps 60% of its fee and gets no more work. A late one earns nothing.
- Hired help never reviews. An assistant gives the one reviewer two more hours a day.
- Undo takes back today's decisions, but never a day.

## The code

| In site/src | |
|-|-|
| rules/ | The firm and its clients, with no page in it. caseload.stet has the main claims |
| forecast/ | Beliefs about clients, the futures and the advice |
| game.stet, forecaster.stet, autoplay.stet, spotlight.stet | The page's state |
| views/ | Each part of the page, beside its styles and tests |

The page uses Stet's look, data table, dialogs, tabs, toasts, tooltips, shortcuts and icons. The map isn't
an extra/tree_view, because an owner can have two businesses, and it reflows in place of needing
extra/zoomable. Undo drops the last saved move, so extra/undo's copies aren't needed. Stet has no part for
charts, so those are drawn by hand.
