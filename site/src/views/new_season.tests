import test_tabs
import ../rules/calendar { april, march, the_end }
import ../rules/moves { until }
import ../visits { open_after, press, text_of }

with test_tabs

test "giving up a season asks first, and then brings new clients" {
  tab = open_after(until(march(23)))
  clients = text_of(tab, ".tile .client")
  press(tab, "New season")
  press(tab, "Cancel")
  expect text_of(tab, ".today") == "Tuesday, March 23"
  press(tab, "New season")
  press(tab, "Start over")
  expect text_of(tab, ".today") == "Monday, March 22" and text_of(tab, ".tile .client") != clients
}

test "a replay has the same clients, and never shows the finished season's chances" {
  tab = open_after(until(the_end))
  clients = text_of(tab, ".tile .client")
  tab.click("Replay this season")
  expect text_of(tab, ".today") == "Monday, March 22" and text_of(tab, ".tile .client") == clients
  expect tab.is_visible("Playing out the rest of the season…")
}

test "a new season starts even when nothing can be saved" {
  set_time_limit(120s)
  tab = open_after(until(april(12)))
  tab.set_storage_full(true)
  tab.click("End day")
  tab.click("New season")
  press(tab, "Start over")
  expect text_of(tab, ".today") == "Monday, March 22"
}
