import test_tabs { BrowserTab, css, open_tab, role, wait }
import ../rules/calendar { april, march, the_end }
import ../rules/moves { chase_daily, id_of, season_22, until }
import ../rules/season { Move }
import ../visits { open_after, open_file, press, text_of }

with test_tabs

const faye_okafor = id_of("Faye Okafor", season_22)
const granite_vets = id_of("Granite Vets", season_22)
const greta_walsh = id_of("Greta Walsh", season_22)
const orchard_realty = id_of("Orchard Realty", season_22)
const priya_lindt = id_of("Priya Lindt", season_22)

test "a file rushes its return and stops, and the journal tells of both" {
  tab = open_after([], seed: 22)
  open_file(tab, "Faye Okafor")
  expect text_of(tab, ".rush small") == "Puts it first with the preparers and the reviewer."
  press(tab, "Rush")
  expect text_of(tab, ".file .name") == "Faye Okafor Rushed" and tab.is_focused("Stop rushing")
  expect text_of(tab, ".rush small") == "It goes first with the preparers and the reviewer."
  press(tab, "Stop rushing")
  expect text_of(tab, ".file .name") == "Faye Okafor"
  tab.click("Close")
  tab.click(role(:tab, "Journal"))
  expect text_of(tab, ".decided") == "You rushed Faye Okafor. | You stopped rushing Faye Okafor."
}

test "a file says whose rush it would take, and which open businesses would go with it" {
  tab = open_after([Move.decide(:rush(faye_okafor))], seed: 22)
  open_file(tab, "Bea Lowe")
  expect text_of(tab, ".rush small")
    == "Takes the rush from Faye Okafor, and puts it first, along with Kestrel Print and Orchard Realty, which it waits for."

  // Fern & Flint is filed on March 22.
  later = open_after(until(march(23)), seed: 22)
  open_file(later, "Olga Vance")
  expect text_of(later, ".rush small") == "Puts it first with the preparers and the reviewer."
}

test "a rushed owner's file stops naming a business once that's filed" {
  tab = open_after([], seed: 22)
  open_file(tab, "Zoe Amari")
  press(tab, "Rush")
  expect text_of(tab, ".rush small")
    == "It goes first, along with Juniper Bakery and Fern & Flint, which it waits for."
  tab.click("Close")
  press(tab, "End day")
  expect status_of(tab, "Fern & Flint").starts_with("Filed Mar 22")
  open_file(tab, "Zoe Amari")
  expect text_of(tab, ".rush small")
    == "It goes first, along with Juniper Bakery, which it waits for."
}

test "there's no Rush for a return that's filed, extended or late" {
  tab = open_after([Move.decide(:extend([faye_okafor]))], seed: 22)
  for (client, count) in [("Priya Lindt", 1), ("Hana Mbeki", 0), ("Faye Okafor", 0)] {
    open_file(tab, client)
    expect tab.count(css(".rush")) == count
  }

  late = open_after(until(april(23)) + [Move.decide(:rush(orchard_realty)), :end_day], seed: 22)
  open_file(late, "Orchard Realty")
  expect text_of(late, ".about b") == "Missed the deadline"
  expect late.count(css(".rush, .rush-mark")) == 0
}

fn press_in_file(tab: BrowserTab, client: Str, label: Str) {
  open_file(tab, client)
  press(tab, label)
  tab.click("Close")
}

// Whoever the Map marks as rushed, once the List has been seen to mark the same.
fn marked(tab: BrowserTab) -> Text {
  tab.click(role(:tab, "List"))
  tab.type("Rows per page", "50")
  listed = text_of(tab, "td:has(.rush-mark) .client-link")
  tab.click(role(:tab, "Map"))
  expect text_of(tab, ".tile:has(.rush-mark) .client") == listed
  listed
}

fn status_of(tab: BrowserTab, client: Str) -> Text {
  open_file(tab, client)
  status = text_of(tab, ".about b, dd.work, .file dd:last-child")
  tab.click("Close")
  status
}

test "the mark goes when the rushed return is filed" {
  tab = open_after([], seed: 22)
  press_in_file(tab, "Faye Okafor", "Rush")
  expect marked(tab) == "Faye Okafor" and text_of(tab, ".tile .rush-mark") == "Rushed"
  press(tab, "End day")
  expect marked(tab) == ""
  expect status_of(tab, "Faye Okafor") == "Filed Mar 22 | 4 of 4 h done | 2 of 2 h done"
  expect status_of(tab, "Fern & Flint") == "With the reviewer | 14 of 14 h done | 3 of 4 h done"
}

test "rushing another moves the mark in every tab, and Undo moves it back" {
  set_time_limit(120s)
  tab = open_after([], seed: 22)
  other = open_tab("/")
  press_in_file(tab, "Faye Okafor", "Rush")
  press_in_file(other, "Priya Lindt", "Rush")
  expect marked(tab) == "Priya Lindt" and marked(other) == "Priya Lindt"
  press(tab, "Undo")
  expect marked(tab) == "Faye Okafor" and marked(other) == "Faye Okafor"
  press_in_file(tab, "Priya Lindt", "Rush")
  press(tab, "End day")
  expect status_of(tab, "Priya Lindt").starts_with("Filed Mar 22")
  expect status_of(tab, "Faye Okafor") == "With the preparers | 2 of 4 h done | 0 of 2 h done"
}

test "a double click on Rush or on Stop rushing acts once" {
  set_time_limit(120s)
  tab = open_after([Move.decide(:rush(priya_lindt))], seed: 22)
  for (client, label, rushed) in [
    ("Faye Okafor", "Rush", "Faye Okafor"), ("Priya Lindt", "Stop rushing", ""),
  ] {
    open_file(tab, client)
    tab.double_click(label)
    tab.click("Close")
    expect marked(tab) == rushed
    press(tab, "Undo")
    expect marked(tab) == "Priya Lindt"
  }
}

test "each press of a key on Rush counts, however quick" {
  tab = open_after([], seed: 22)
  open_file(tab, "Faye Okafor")
  tab.focus("Rush")
  key = each("enter", "space")
  for label in ["Stop rushing", "Rush", "Stop rushing"] {
    tab.press(key)
    expect tab.is_focused(label)
  }
}

test "a rush outlasts the day and a reload, and can then be stopped but not undone" {
  set_time_limit(120s)
  tab = open_after([chase_daily] + until(march(24)), seed: 22)
  press_in_file(tab, "Granite Vets", "Rush")
  press(tab, "End day")
  tab.reload()
  expect marked(tab) == "Granite Vets" and tab.is_disabled("Undo")
  press_in_file(tab, "Granite Vets", "Stop rushing")
  expect marked(tab) == ""
  press(tab, "End day")
  expect status_of(tab, "Granite Vets") == "With the reviewer | 15 of 15 h done | 0 of 4 h done"
  expect status_of(tab, "Kestrel Print") == "With the reviewer | 13 of 13 h done | 1 of 4 h done"
}

test "extending the rushed return ends the rush, and Undo brings both back" {
  tab = open_after([], seed: 22)
  press_in_file(tab, "Faye Okafor", "Rush")
  press_in_file(tab, "Faye Okafor", css(".choices button", text: "Extend"))
  expect marked(tab) == "" and status_of(tab, "Faye Okafor").starts_with("On extension")
  press(tab, "Undo")
  expect marked(tab) == "Faye Okafor"
  expect status_of(tab, "Faye Okafor").starts_with("With the preparers")
}

test "only the owner is marked when her businesses go with her, and a search finds her" {
  tab = open_after([], seed: 22)
  press_in_file(tab, "Bea Lowe", "Rush")
  expect marked(tab) == "Bea Lowe"
  tab.click(role(:tab, "List"))
  tab.type(css("input[type=search]"), "rushed")
  wait(1s)
  expect tab.texts(css("td .client-link")) == ["Bea Lowe"]
}

fn expect_mark_seen(tab: BrowserTab, within: Str) {
  for width in [320, 390, 769, 1250] {
    tab.resize(width, 800)
    mark = tab.bounding_box(css("{within} .rush-mark"))
    expect mark.width > 40.0 and mark.x >= 0.0 and mark.x + mark.width <= F64(width)
    expect not tab.overflows_horizontally(css("html, {within}"))
  }
}

test "the mark is seen whole on the Map, in the List and in the file, even on a phone" {
  set_time_limit(120s)
  tab = open_after([Move.decide(:rush(each(orchard_realty, granite_vets, priya_lindt)))], seed: 22)
  expect_mark_seen(tab, ".tile")
  tab.click(role(:tab, "List"))
  tab.type("Rows per page", "50")
  expect_mark_seen(tab, ".data-table")
  tab.click(css("td:has(.rush-mark) .client-link"))
  wait(1s)
  expect_mark_seen(tab, ".file")
}

const until_april_19 = [chase_daily] + until(april(19))

test "rushing Greta Walsh on April 19 moves her chance, the fees, today's moves and Compare help" {
  set_time_limit(120s)
  tab = open_after(until_april_19, seed: 22)
  open_file(tab, "Greta Walsh")
  expect text_of(tab, ".odds span, .figures .forecasted")
    == "$52,760 | On time in 0 of 100 futures."
  press(tab, "Rush")
  expect text_of(tab, ".odds span, .figures .forecasted")
    == "$53,040 | On time in 97 of 100 futures."
  expect text_of(tab, ".effect") == "Today's moves: 0.3 fewer late, and $280 more in fees."

  tab.click("Close")
  press(tab, "Compare help")
  expect tab.texts(css(".options td"))[..3] == ["No more help", "10.2", "$53,040"]
  expect text_of(tab, "tr:has(.best) td")
    == "Both helpers Best From Apr 21, for $630 | 7.1 | $56,100 | Book"
}

test "with Greta Walsh rushed, season 22 ends with 41 on time, and the season left alone is as ever" {
  set_time_limit(120s)
  tab = open_after(
    until_april_19 + [Move.decide(:rush(greta_walsh))] + until(the_end, from: april(19)),
    seed: 22,
  )
  expect status_of(tab, "Greta Walsh").starts_with("Filed Apr 19")
  expect text_of(tab, ".outcome dd") == "41 | 0 | 7 | $0 | $56,100 | 31 | 0 | 17 | $0 | $39,300"
}

test "a rush on March 22 is left out of the quoted forecast, and out of a replay or a new firm" {
  set_time_limit(120s)
  quoted = text_of(open_after(until(the_end), seed: 22), ".judgment")
  tab = open_after([Move.decide(:rush(orchard_realty))] + until(the_end), seed: 22)
  expect quoted.starts_with("On Mar 22") and text_of(tab, ".judgment") == quoted
  press(tab, each("Replay this season", "Take on a new firm"))
  expect text_of(tab, ".today") == "Monday, March 22" and marked(tab) == ""
}
