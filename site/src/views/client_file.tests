import test_tabs { css, role, wait }
import ../forecast/outlook
import ../rules/calendar { april }
import ../rules/moves { id_of, season_7, until }
import ../rules/season { Move }
import ../visits { drawn_percent, open_after, open_file, press, runs, text_of }

with test_tabs

test "a file gives a return's chance, its filing days and the ways that it's late" {
  tab = open_after([])
  open_file(tab, "Nils Brandt")
  prospect = outlook.of(season_7.office, runs).forecast.prospects[id_of("Nils Brandt")]
  expect text_of(tab, ".file h2") == "Nils Brandt"
    and text_of(tab, ".about b") == "Held for a business"
  expect text_of(tab, ".odds span") == "On time in {prospect.on_time()} of 100 futures."
  expect tab.count(css(".days i")) == 25
  expect drawn_percent(tab, ".days i:nth-child(24)")
    == prospect.filed_on[april(22)] * 100 / (prospect.filed_on.max() else 1)
  expect tab.attribute(css(".days i:last-child"), "data-tip")
    == "Apr 23: {prospect.filed_on[april(23)]} futures"

  // He has sent everything and been prepared, so only the last two steps can hold him up.
  late = "[aria-label='How it ends up late']"
  expect text_of(tab, "{late} span:first-child") == "Held up by a business | Not reviewed in time"
  expect text_of(tab, "{late} b") == "{prospect.held_by[1]}% | {prospect.held_by[3]}%"
  expect drawn_percent(tab, "{late} li:first-child i") == prospect.held_by[1]
}

test "a file lists the documents, the work and the odds of each habit" {
  tab = open_after([])
  open_file(tab, "Juniper Bakery")
  expect text_of(tab, ".about") == "Partnership · $3,150 fee · Waiting for documents"
  expect text_of(tab, ".file dd")
    == "Came Mar 17 | Missing | Missing | 0 of 16 h done | 0 of 5 h done"

  // They were slow last year, and have had one document come and twelve chances go by.
  expect text_of(tab, "[aria-label='Odds of each habit'] b") == "1% | 18% | 69% | 12%"
}

test "the returns that a file names open in its place, and Escape closes it" {
  tab = open_after([])
  open_file(tab, "Ironwood Builders")
  expect text_of(tab, "[aria-label='Needed by'] .client") == "Nils Brandt | Vera Lowe | Xena Frost"
  tab.click(css("[aria-label='Waits for'] .tile"))
  expect text_of(tab, ".file h2") == "Juniper Bakery" and tab.is_focused("Close")
  tab.press("escape")
  expect tab.count(css(".file")) == 0
}

test "a file says why a reminder can't be sent" {
  tab = open_after([Move.decide(:remind(id_of("Juniper Bakery")))])
  open_file(tab, "Ironwood Builders")
  press(tab, css(".choices .primary"))
  for (client, reason) in [
    ("Ironwood Builders", "Their last reminder is still fresh."),
    ("Maple Row Cafe", "Today's reminders are used up."),
    ("Nils Brandt", "They owe no documents."),
  ] {
    open_file(tab, client)
    expect text_of(tab, ".choices small") == reason and tab.is_disabled(css(".choices .primary"))
  }
}

test "extending a business from its file warns that its owners go with it" {
  tab = open_after([])
  open_file(tab, "Ironwood Builders")
  press(tab, css(".choices button", text: "Extend"))
  expect text_of(tab, "dialog.confirm")
    .contains("Ironwood Builders, Nils Brandt, Vera Lowe and Xena Frost")
  hours = ["Ironwood Builders", "Nils Brandt", "Vera Lowe", "Xena Frost"].sum(client => {
    item = season_7.office.caseload.returns[id_of(client)]
    item.prep_hours + item.review_hours
  })

  expect text_of(tab, "dialog.confirm").contains("gives up ${(hours * 60).with_commas()} in fees")
  press(tab, "Extend them")
  expect text_of(tab, ".about b") == "On extension" and tab.count(css(".odds")) == 0
  expect tab.count(css("main .tile[data-tone=extended]")) == 4
}

test "a corrected document has the day of its correction, and its return the day it was filed again" {
  tab = open_after(until(april(16)))
  open_file(tab, "Bright Dental")
  expect text_of(tab, ".about b") == "Filed Apr 15"
  expect tab.texts(css(".file dd")).count(text => text.ends_with(", corrected Apr 15")) == 1
}

test "the keyboard can read how many futures file a return on each day" {
  tab = open_after(until(april(19)))
  open_file(tab, "Uma Abbott")
  prospects = outlook.of(season.replay(7, until(april(19))).office, runs).forecast.prospects
  filed_on = prospects[id_of("Uma Abbott")].filed_on
  tab.press("tab")
  for (key, date, day) in [
    ("", "Apr 19", april(19)), ("right", "Apr 20", april(20)), ("end", "Apr 23", april(23)),
    ("left", "Apr 22", april(22)),
  ] {
    if key != "" { tab.press(key) }
    wait(1s)
    expect tab.texts(role(:tooltip)) == ["{date}: {filed_on[day].with_noun("future", "futures")}"]
  }

  // The whole chart is one stop.
  tab.press("tab")
  expect tab.is_focused("Rush")
}
