// What each kind of control does in a tab that's behind another. questions.tests has the questions.
import test_tabs { css, open_tab, wait }
import ../rules/calendar { april, march, the_end }
import ../rules/moves { id_of, season_22, until }
import ../rules/season { Move }
import ../visits { open_after, open_file, press, saved_text, text_of }

with test_tabs

test "two tabs share the day's two reminders" {
  first = open_after(until(april(12)))
  second = open_tab("/")
  wait(100ms)
  first.click(css(".reminders li:nth-child(1) .primary"))
  second.click(css(".reminders li:nth-child(2) .primary"))
  wait(100ms)
  for tab in [first, second] { expect tab.is_visible("0 of 2 left today") }
  press(first, "Undo")
  expect second.is_visible("1 of 2 left today")
}

test "a tab that has missed another's move doesn't stop the rush that it hasn't seen" {
  rush_faye = Move.decide(:rush(id_of("Faye Okafor", season_22)))
  tab = open_after([rush_faye], seed: 22)
  open_file(tab, "Faye Okafor")
  saved = saved_text([rush_faye, :decide(:rush(id_of("Priya Lindt", season_22)))], 22)
  tab.store(:local, "season", saved, is_heard: false)
  press(tab, "Stop rushing")
  open_file(tab, "Priya Lindt")
  expect tab.is_visible("Stop rushing")
}

test "a tab that has missed another's move sends a reminder just if the saved season allows it" {
  (missed, is_sent) = each(("Alder Mill", true), ("Granite Vets", false))
  tab = open_after([], seed: 22)
  moves: List<Move> = [:decide(:remind(id_of(missed, season_22)))]
  tab.store(:local, "season", saved_text(moves, 22), is_heard: false)
  press(tab, "Remind Granite Vets")
  expect text_of(tab, ".reminders li:has(.badge) strong")
    == if is_sent { "Alder Mill | Granite Vets" } else { "Granite Vets" }
}

test "in a tab that has missed another's move, End day still asks, and still gives way" {
  set_time_limit(120s)
  tab = open_after(until(april(15)), seed: 22)
  tab.store(:local, "season", saved_text(until(april(16)), 22), is_heard: false)
  tab.click("End day")
  tab.store(:local, "season", saved_text(until(april(19)), 22), is_heard: false)
  press(tab, "End the day")
  expect text_of(tab, ".today") == "Monday, April 19"
}

test "a tab that has missed the start of another's season doesn't drop it unasked" {
  set_time_limit(120s)
  (day, label, reply) = each(
    (march(22), "New season", "Give up this season?"),
    (the_end, "Take on a new firm", "Give up this season?"),
    (the_end, "Replay this season", "The season moved on, so it wasn't replayed."),
  )
  tab = open_after(until(day))
  saved = saved_text(until(march(30)), 22)
  tab.store(:local, "season", saved, is_heard: false)
  press(tab, label)
  expect tab.stored(:local, "season") == saved and tab.is_visible(reply)
}

const preparer_hired_on_april_8 = until(april(8)) + [Move.decide(:hire(:preparer))]

test "whatever another tab changes, during a comparison or after it, those figures can't be booked" {
  set_time_limit(120s)
  tab = open_after(preparer_hired_on_april_8, seed: 22)
  other = open_tab("/")
  tab.click("Compare help")
  if each(true, false) {
    wait(100ms)
    expect tab.texts(css(".options td:first-child")).map(it => it.replace(" Best", "")) == [
      "No more help",
      "Office assistant From Apr 12, for $1,200",
      "Office assistant From Apr 19, for $600",
    ]
  }

  match each("day", "plan", "futures") {
    "day" => other.click("End day")
    "plan" => other.click("Chase daily")
    else => other.type("Futures to run", "400 futures")
  }

  wait(100ms)
  expect tab.count(css(".options")) == 0 and text_of(tab, ".compare").contains("out of date")
}

test "a tab that has missed another's move books nothing, until it has compared again" {
  set_time_limit(120s)
  tab = open_after(preparer_hired_on_april_8, seed: 22)
  press(tab, "Compare help")
  saved = saved_text(preparer_hired_on_april_8 + [Move.end_day], 22)
  tab.store(:local, "season", saved, is_heard: false)
  press(tab, "Book Office assistant from Apr 19")
  expect tab.stored(:local, "season") == saved

  press(tab, "Compare again")
  press(tab, "Book Office assistant from Apr 13")
  expect text_of(tab, ".booked") == "Booked from Apr 13, for $1,080"
}

test "a comparison can still be booked after another tab has made a move and undone it" {
  set_time_limit(120s)
  tab = open_after(preparer_hired_on_april_8, seed: 22)
  press(tab, "Compare help")
  other = open_tab("/")
  other.click("Chase daily")
  other.click("Undo")
  press(tab, "Book Office assistant from Apr 19")
  expect text_of(tab, ".booked") == "Booked from Apr 19, for $600"
}
