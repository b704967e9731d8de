// Running forecasts, and what the page shows between a change and the forecast that follows it.
import test_tabs { BrowserTab, css, role, wait }
import ./rules/calendar { april, the_end }
import ./rules/moves { chase_daily, id_of, until }
import ./rules/season { Move }
import ./views/words
import ./visits { open_after, press, text_of, tile }

with test_tabs

type Change =
  | end_day
  | remind
  | hire
  | extend
  | chase
  | undo_reminder
  | undo_hire
  | undo_extension
  | undo_chase

fn moves_before(change: Change) -> List<Move> {
  match change {
    :undo_reminder => until(april(12)) + [Move.decide(:remind(id_of("Ironwood Builders")))]
    :undo_hire => until(april(12)) + [Move.decide(:hire(:assistant))]
    :undo_extension => until(april(12)) + [Move.decide(:extend([id_of("Ironwood Builders")]))]
    :undo_chase => until(april(12)) + [chase_daily]

    // A correction reopens three filed returns on this day, and the next is the last for
    // extensions.
    else => until(april(15))
  }
}

fn make(change: Change, tab: BrowserTab) {
  tab.click(match change {
    :end_day => "End day"
    :remind => css(".reminders li:first-child .primary")
    :hire => "Hire Office assistant"
    :extend => css(".long-shots li:nth-child(2) > button")
    :chase => "Chase daily"
    :undo_reminder | :undo_hire | :undo_extension | :undo_chase => "Undo"
  })

  expect tab.count(css(".stale")) == 1
}

test "until the next forecast, a return has a chance just if the last had it on time or late" {
  change = each(Change.all)
  before = season.replay(7, moves_before(change)).office
  prospects = outlook.of(before, visits.runs).forecast.prospects
  tab = open_after(moves_before(change))
  make(change, tab)
  for id, prospect in prospects {
    if tab.attribute(css(tile(id)), "data-tone") is some("filed" | "extended") { continue }
    judged = prospect.on_time() + prospect.late()
    expect text_of(tab, "{tile(id)} .chance")
      == if judged == 0 { "" } else { words.chance(F64(prospect.on_time()) / F64(judged)) }
  }
}

test "yesterday's chances are faded on the last day for extensions, until today's come" {
  tab = open_after(until(april(15)))
  tab.click("End day")

  // A correction has just reopened this return, whose chance is about to fall to 87%.
  uma = tile(id_of("Uma Abbott"))
  expect text_of(tab, "{uma} .stage") == "Reopened"
  expect text_of(tab, ".stale {uma} .forecasted") == "94%"
  expect text_of(tab, ".stale .last-call .forecasted").starts_with("The forecast gives ")
}

fn digits_in(tab: BrowserTab, selector: Str) -> Int {
  text_of(tab, selector).bytes.count(byte => byte.is_digit())
}

fn show_all_of(book: Str, tab: BrowserTab) {
  tab.click(role(:tab, book))
  if book == "List" { tab.type("Rows per page", "50") }
}

// A page that has just been reloaded has no forecast, so it has just the figures that are facts.
test "until the next forecast, every figure that came from the last is faded" {
  set_time_limit(120s)
  (change, book) = (each(Change.all), each("Map", "List"))
  tab = open_after(moves_before(change))
  make(change, tab)
  show_all_of(book, tab)
  unfaded = digits_in(tab, "main") - digits_in(tab, ".stale .forecasted")
  tab.reload()
  show_all_of(book, tab)
  expect tab.is_visible("Playing out the rest of the season…")
  expect unfaded == digits_in(tab, "main")
}

test "a forecast is marked as stale until it has the number of futures that was asked for" {
  tab = open_after(until(april(22)))
  tab.type("Futures to run", "400 futures")
  expect tab.count(css(".stale")) == 1
  wait(100ms)
  expect tab.count(css(".stale")) == 0
}

test "running forecasts leaves the season as it would have been without them" {
  set_time_limit(120s)
  tab = open_after(until(april(20)))
  saved = tab.stored(:local, "season")
  for choice in ["400 futures", "100 futures"] {
    tab.type("Futures to run", choice)
    wait(100ms)
  }

  expect tab.stored(:local, "season") == saved
  for _ in 0..4 { press(tab, "End day") }

  // No forecast is ever run on this season.
  returns = season.replay(7, until(the_end)).office.caseload.returns
  filed = returns.filter(item => item.is_filed()).map(item => item.client)
  expect tab.texts(css(".tile[data-tone=filed] .client")).sorted() == filed.sorted()
}

test "a replay never shows a forecast from a later day, which has seen what the clients will do" {
  tab = open_after(until(april(23)))

  // The last forecast to finish is that of the deadline's morning.
  tab.click("End day")
  tab.click("Replay this season")
  expect text_of(tab, ".today") == "Monday, March 22"
  expect tab.is_visible("Playing out the rest of the season…")
}

test "a new firm is never shown with the last firm's chances" {
  tab = open_after([])
  expect tab.count(css(".tile[data-tone=unknown]")) == 0
  tab.click("New season")
  expect tab.is_visible("Playing out the rest of the season…")
  expect tab.count(css(".tile[data-tone=unlikely]")) == 0
}
