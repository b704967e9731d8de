import test_tabs { css, open_tab, role, wait }
import ./rules/calendar { april }
import ./rules/moves { until }
import ./rules/season { Move }
import ./visits { open_after, open_file, press, text_of }

with test_tabs

test "Play ends a day about once a second, until it's paused" {
  tab = open_after(until(april(5)))
  tab.click("Play")
  wait(2s)
  expect text_of(tab, ".today") == "Wednesday, April 7"
  tab.click("Pause")
  wait(5s)
  expect text_of(tab, ".today") == "Wednesday, April 7" and tab.count(css(".bell")) == 0
}

test "Play stops on the last day for extensions, and again at the end" {
  tab = open_after(until(april(14)))
  expect tab.count(css(".last-call")) == 0
  tab.click("Play")
  wait(20s)
  expect text_of(tab, ".today") == "Friday, April 16"
  unlikely = tab.count(css(".tile[data-tone=unlikely]"))
  expect text_of(tab, ".last-call .forecasted")
    .ends_with("gives {unlikely} returns less than a 60% chance.")
  tab.click("Play")
  wait(20s)
  expect text_of(tab, ".today") == "The deadline has passed" and tab.is_disabled("Play")
}

test "Play stops on a morning that brings a reopened return to extend, and goes on when it's pressed" {
  set_time_limit(120s)
  tab = open_after(until(april(16)), seed: 52)
  tab.click("Play")
  wait(5s)
  expect text_of(tab, ".today") == "Monday, April 19" and tab.is_visible("Play")
  tab.click("Play")
  wait(1s)

  // Some of them can still be extended, but none is new.
  expect text_of(tab, ".today") == "Tuesday, April 20" and tab.is_visible("Pause")
  expect tab.count(css(".reopened li")) > 0
}

test "Play doesn't run past the last day for extensions after End day is pressed" {
  tab = open_after(until(april(15)))
  tab.click("Play")
  tab.click("End day")
  wait(5s)
  expect text_of(tab, ".today") == "Friday, April 16"
}

test "no day passes behind an open file or a question" {
  tab = open_after(until(april(12)))
  tab.click("Play")
  open_file(tab, "Ironwood Builders")
  wait(5s)
  tab.click("Close")
  tab.click("New season")
  wait(5s)
  expect text_of(tab, ".today") == "Monday, April 12"
}

test "with Chase daily on, Play and End day alike send the plan's two reminders" {
  set_time_limit(120s)
  tab = open_after([], seed: 22)
  press(tab, "Chase daily")
  tab.click(each("Play", "End day"))
  wait(1s)
  tab.click(role(:tab, "Journal"))
  expect tab.texts(css(".decided")) == [
    "You turned on Chase daily.",
    "The plan reminded Kestrel Print.",
    "The plan reminded Granite Vets.",
  ]
}

test "a season that's begun in another tab isn't played away by this one" {
  set_time_limit(120s)
  playing = open_after(until(april(12)))
  other = open_tab("/")
  playing.click("Play")
  other.click("New season")
  other.click("Start over")
  wait(2s)
  expect text_of(other, ".today") == "Monday, March 22"
}

test "whatever another tab does to the season, Play stops, and leaves the season as that tab did" {
  set_time_limit(120s)
  playing = open_after(until(april(19)) + [Move.decide(:hire(:preparer))])
  other = open_tab("/")
  playing.click("Play")
  for label in each(
    ["End day"],
    ["Undo"],
    ["Hire Office assistant"],
    ["New season", "Start over"],
  ) {
    other.click(label)
  }

  saved = other.stored(:local, "season")
  wait(2s)
  expect other.stored(:local, "season") == saved and not playing.is_visible("Pause")
}

test "when two tabs are both told to play, one does, and days pass no faster" {
  tabs = [open_after(until(april(19))), open_tab("/")]
  for tab in tabs { tab.click("Play") }
  wait(2s)
  expect text_of(tabs[0], ".today") == "Wednesday, April 21"
  expect tabs.count(tab => tab.is_visible("Pause")) == 1
}
