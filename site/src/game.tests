// Saving the season in the browser.
import test_tabs { css, open_blank_tab, open_tab, role }
import ./rules/calendar { march }
import ./rules/moves { until }
import ./visits { open_after, press, runs, text_of }

with test_tabs

test "the season is still there after a reload, and in a second tab" {
  set_time_limit(120s)
  tab = open_after([])
  press(tab, "End day")
  tab.reload()
  expect text_of(tab, ".today") == "Tuesday, March 23"
  press(open_tab("/"), "End day")
  expect text_of(tab, ".today, li.now") == "Wednesday, March 24 | 24"
}

test "a save that can't be read gives the first season, and a warning until that's played" {
  set_time_limit(120s)
  tab = open_after(until(march(24)))
  tab.store(:local, "season", "nonsense")
  tab.reload()
  expect text_of(tab, ".today") == "Monday, March 22"
  expect tab.texts(role(:alert)).has("Your saved season couldn't be read, so this is a new one.")
  tab.click("End day")
  expect tab.count(css(".unreadable")) == 0 and tab.stored(:local, "season.unread") == "nonsense"
}

test "however a save is damaged, the page either shows that season or warns that it can't" {
  set_time_limit(120s)
  whole = `{"seed":7,"moves":["end_day",{"decide":{"remind":0}}]}`
  saved = each(
    whole,
    "",
    whole.first_bytes(whole.size - 1),
    whole.replace("7", "-7"),
    whole.replace("0", "-1"),
    whole.replace("remind", "phone"),
    whole.replace("seed", "firm"),
  )
  tab = open_blank_tab()
  tab.store(:local, "futures", "{runs}")
  tab.store(:local, "season", saved)
  tab.visit("/")
  is_shown = tab.is_visible("Tuesday, March 23") and tab.is_visible("1 of 2 left today")
  expect is_shown == (saved == whole)
  expect tab.count(css(".unreadable")) == if is_shown { 0 } else { 1 }
}

test "the season goes on when it can't be saved" {
  tab = open_after([])
  tab.set_storage_full(true)
  press(tab, "End day")
  press(tab, "End day")
  expect text_of(tab, ".today") == "Wednesday, March 24"
}
