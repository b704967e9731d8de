import test_tabs { css, open_tab }
import ../rules/calendar { april, march, the_end }
import ../rules/moves { until }
import ../visits { open_after, press, saved_text, text_of }

with test_tabs

test "giving up a season asks first, and then brings new clients" {
  tab = open_after(until(march(23)))
  clients = text_of(tab, ".tile .client")
  press(tab, "New season")
  press(tab, "Cancel")
  expect text_of(tab, ".today") == "Tuesday, March 23"
  press(tab, "New season")
  press(tab, "Start over")
  expect text_of(tab, ".today") == "Monday, March 22" and text_of(tab, ".tile .client") != clients
}

test "a replay has the same clients, and never shows the finished season's chances" {
  tab = open_after(until(the_end))
  clients = text_of(tab, ".tile .client")
  tab.click("Replay this season")
  expect text_of(tab, ".today") == "Monday, March 22" and text_of(tab, ".tile .client") == clients
  expect tab.is_visible("Playing out the rest of the season…")
}

const refusal = "The season moved on, so no new one was started."

test "Start over spares a firm that another tab has begun since the question" {
  set_time_limit(120s)
  tab = open_after(until(march(24)), seed: 22)
  tab.click("New season")
  other = open_tab("/")
  other.click("New season")
  other.click("Start over")
  for _ in 0..6 { other.click("End day") }
  clients = text_of(other, ".tile .client")

  press(tab, "Start over")
  expect tab.is_visible(refusal)
  for shown in [tab, other] {
    expect text_of(shown, ".today, .tile .client") == "Tuesday, March 30 | {clients}"
    shown.reload()
    expect text_of(shown, ".today, .tile .client") == "Tuesday, March 30 | {clients}"
  }
}

test "Start over gives way to another tab's reminder, and works when it's asked again" {
  set_time_limit(120s)
  tab = open_after(until(march(24)), seed: 22)
  clients = text_of(tab, ".tile .client")
  other = open_tab("/")
  press(tab, "New season")
  other.click(css(".reminders li:first-child .primary"))
  press(tab, "Start over")
  expect tab.is_visible(refusal) and tab.is_visible("Sent today")

  press(tab, "New season")
  press(tab, "Start over")
  expect text_of(tab, ".today") == "Monday, March 22" and text_of(tab, ".tile .client") != clients
}

test "a tab that has missed the start of another's season doesn't drop it unasked" {
  set_time_limit(120s)
  (day, label, reply) = each(
    (march(22), "New season", "Give up this season?"),
    (the_end, "Take on a new firm", "Give up this season?"),
    (the_end, "Replay this season", "The season moved on, so it wasn't replayed."),
  )
  tab = open_after(until(day))
  saved = saved_text(until(march(30)), 22)
  tab.store(:local, "season", saved, is_heard: false)
  press(tab, label)
  expect tab.stored(:local, "season") == saved and tab.is_visible(reply)
}

test "a new season starts even when nothing can be saved" {
  set_time_limit(120s)
  tab = open_after(until(april(12)))
  tab.set_storage_full(true)
  tab.click("End day")
  tab.click("New season")
  press(tab, "Start over")
  expect text_of(tab, ".today") == "Monday, March 22"
}
