import test_tabs { BrowserTab, css, open_tab, role, wait }
import ../rules/season { Move }
import ../visits { chase_daily, days, open_after, press, saved_text, text_of }

with test_tabs

// These are in season 22.
const faye_okafor = 34
const priya_lindt = 47

fn open_file(tab: BrowserTab, client: Str) {
  if tab.count(css(".file")) > 0 { tab.click("Close") }
  tab.click(css("main .tile .client", text: client))
}

test "a file rushes its return and stops, and the journal tells of both" {
  tab = open_after([], seed: 22)
  open_file(tab, "Faye Okafor")
  expect text_of(tab, ".rush small") == "Puts it first with the preparers and the reviewer."
  press(tab, "Rush")
  expect text_of(tab, ".file .name") == "Faye Okafor Rushed" and tab.is_focused("Stop rushing")
  expect text_of(tab, ".rush small") == "It goes first with the preparers and the reviewer."
  press(tab, "Stop rushing")
  expect text_of(tab, ".file .name") == "Faye Okafor"
  tab.click("Close")
  tab.click(role(:tab, "Journal"))
  expect text_of(tab, ".decided") == "You rushed Faye Okafor. | You stopped rushing Faye Okafor."
}

test "a file says whose rush it would take, and which open businesses would go ahead of it" {
  tab = open_after([Move.decide(:rush(faye_okafor))], seed: 22)
  open_file(tab, "Bea Lowe")
  expect text_of(tab, ".rush small")
    == "Takes the rush from Faye Okafor, and puts it first, just behind Kestrel Print and Orchard Realty, which it waits for."

  // Fern & Flint is filed on March 22.
  later = open_after(days(1), seed: 22)
  open_file(later, "Olga Vance")
  expect text_of(later, ".rush small") == "Puts it first with the preparers and the reviewer."
}

test "there's no Rush for a return that's filed, extended or late" {
  tab = open_after([Move.decide(:extend([faye_okafor]))], seed: 22)
  for (client, count) in [("Priya Lindt", 1), ("Hana Mbeki", 0), ("Faye Okafor", 0)] {
    open_file(tab, client)
    expect tab.count(css(".rush")) == count
  }

  late = open_after(days(24) + [Move.decide(:rush(1)), :end_day], seed: 22)
  open_file(late, "Orchard Realty")
  expect text_of(late, ".about b") == "Missed the deadline"
  expect late.count(css(".rush, .rush-mark")) == 0
}

test "a tab that has missed another's move doesn't stop the rush that it hasn't seen" {
  rush_faye = Move.decide(:rush(faye_okafor))
  tab = open_after([rush_faye], seed: 22)
  open_file(tab, "Faye Okafor")
  saved = saved_text([rush_faye, :decide(:rush(priya_lindt))], 22)
  tab.store(:local, "season", saved, is_heard: false)
  press(tab, "Stop rushing")
  open_file(tab, "Priya Lindt")
  expect tab.is_visible("Stop rushing")
}
