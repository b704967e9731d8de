import test_tabs { BrowserTab, css, wait }
import ../forecast/outlook
import ../rules/calendar { april, march, the_end }
import ../rules/fees
import ../rules/moves { chase_daily, id_of, season_7, until }
import ../rules/season { Move }
import ../visits { open_after, open_file, press, saved_text, text_of }

with test_tabs

fn figures_of(moves: List<Move>, wages: Text) -> List<Text> {
  ending = season.replay(7, moves).office
  counts = [ending.filed_count(), ending.extended_count(), ending.open_count()]
  counts.map(count => "{count}") + [wages, "${fees.net_fees(ending).with_commas()}"]
}

test "the last day leads to a comparison with the season left alone" {
  moves = [Move.decide(:extend([id_of("Ironwood Builders")])), :decide(:hire(:preparer))]
    + until(april(23))
  tab = open_after(moves)
  expect tab.count(css(".debrief")) == 0
  press(tab, "End day")
  (mine, alone) = (figures_of(moves + [Move.end_day], "$2,070"), figures_of(until(the_end), "$0"))
  expect tab.texts(css(".outcome dd")) == mine + alone
  expect text_of(tab, ".summary h2") == "{mine[2]} returns missed the deadline"
  expect "{tab.count(css(".tile .chance", text: "Late"))}" == mine[2]
  squares = ["filed", "extended", "unlikely"].map(
    tone => "{tab.count(css(".outcome:first-child [data-tone={tone}]"))}"
  )
  expect squares == mine[..3]
  expect tab.is_disabled("End day")
}

test "help that came too late to matter just costs its wages" {
  tab = open_after(
    until(april(21)) + [Move.decide(:hire(:preparer))] + until(the_end, from: april(21))
  )
  expect text_of(tab, ".worth") == "Your choices cost the firm $90."
}

test "the first forecast is judged against the season left alone" {
  tab = open_after(until(the_end))
  late = outlook.of(season_7.office, 400).forecast.endings.map(it => it.late).sorted()
  expect text_of(tab, ".worth") == "The firm earned the same as if you had done nothing."
  expect text_of(tab, ".judgment").contains("odds of {late[40]} to {late[359]} late returns")
  expect text_of(tab, ".judgment")
    .ends_with("have been 11, so this season was one of the surprises.")
}

test "a season that ends inside the first forecast's range is said to" {
  tab = open_after(until(the_end), seed: 22)
  expect text_of(tab, ".judgment").ends_with("have been 17, which is in that range.")
}

test "a client's real habit is told only when the season is over" {
  tab = open_after(until(april(23)))
  open_file(tab, "Maple Row Cafe")
  expect tab.count(css(".truth")) == 0
  tab.click("Close")
  press(tab, "End day")
  open_file(tab, "Maple Row Cafe")
  habits = season.replay(7, until(the_end)).true_habits() else panic("the season isn't over")
  expect text_of(tab, ".truth b") == habits[id_of("Maple Row Cafe")].label.lower_ascii()
}

// Goes from March 23 to the end, with another number of futures. The days before the last pass as
// if in another tab, since a forecast for each would take minutes.
fn finish_with(choice: Str, tab: BrowserTab) {
  expect text_of(tab, ".today") == "Tuesday, March 23"
  saved = tab.stored(:local, "season") else panic("nothing was saved")
  tab.store(:local, "season", saved.replace(`"end_day"`, `"end_day"` + `,"end_day"`.repeat(23)))
  tab.type("Futures to run", choice)
  tab.click("End day")
}

// The range of late returns that the end of the season quotes, such as "16 to 27".
fn quoted_range(tab: BrowserTab) -> Text {
  wait(100ms)
  (text_of(tab, ".judgment").cut_text("odds of ").1 else "").cut_text(" late").0
}

test "the end quotes March 22's forecast at that day's number of futures, and a replay starts afresh" {
  set_time_limit(5m)
  tab = open_after([])
  tab.click("End day")
  finish_with("2,000 futures", tab)
  tab.reload()
  expect quoted_range(tab) == "16 to 27"

  tab.click("Replay this season")
  tab.click("End day")
  finish_with("100 futures", tab)
  expect quoted_range(tab) == "15 to 26"
}

// Season 3's first forecast has another range at each number of futures.
test "however March 22 ends, the end quotes what it showed before any decision" {
  set_time_limit(5m)
  (first, later) = each(("100 futures", "400 futures"), ("400 futures", "100 futures"))
  tab = open_after([], seed: 3)
  tab.type("Futures to run", first)
  wait(100ms)
  shown = text_of(tab, ".range")

  // It's the number as the day ends that counts, and not as a decision is made.
  tab.type("Futures to run", later)
  tab.click(css(".long-shots li:first-child > button"))
  if tab.is_visible("Extend them") { tab.click("Extend them") }
  tab.type("Futures to run", first)
  match each("button", "key", "Play") {
    "button" => tab.click("End day")
    "key" => tab.press_in("Undo", "e")
    else => {
      tab.click("Play")
      wait(1s)
      tab.click("Pause")
    }
  }

  finish_with(later, tab)
  expect shown.ends_with("from {quoted_range(tab)}.")
}

test "a season that was saved past March 22 with no number of futures is quoted at 400" {
  set_time_limit(120s)
  tab = open_after(until(march(23)), seed: 3)
  finish_with("100 futures", tab)
  expect quoted_range(tab) == "8 to 21"
}

test "the end of the season is shown without waiting for March 22's forecast to be run again" {
  tab = open_after(until(april(23)))
  tab.click("End day")
  expect tab.is_visible("How it went") and not text_of(tab, ".judgment").contains("odds of")
  expect quoted_range(tab) == "16 to 27"
}

test "the end never quotes another season's forecast while it waits for its own" {
  set_time_limit(120s)
  tab = open_after(until(the_end))
  expect quoted_range(tab) == "16 to 27"
  tab.store(:local, "season", saved_text(until(the_end), 3))
  expect text_of(tab, ".judgment") == "Looking back at the first forecast…"
  expect quoted_range(tab) == "8 to 21"
}

test "the season left alone, the quoted forecast and a replay have no plan" {
  set_time_limit(120s)
  tab = open_after([chase_daily], seed: 22)
  tab.click("End day")
  if each(true, false) { tab.reload() }
  finish_with("100 futures", tab)
  expect tab.texts(css(".outcome dd"))
    == ["40", "0", "8", "$0", "$55,050", "31", "0", "17", "$0", "$39,300"]
  expect quoted_range(tab) == "8 to 19"
  tab.click(each("Replay this season", "Take on a new firm"))
  expect not tab.is_checked("Chase daily")
}
