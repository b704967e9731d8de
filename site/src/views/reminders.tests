import test_tabs { css, open_tab }
import ../forecast/outlook
import ../rules/calendar { april, march }
import ../rules/moves { chase_daily, id_of, season_22, season_7, until }
import ../rules/season { Move }
import ../visits { open_after, press, runs, text_of }

with test_tabs

const firm = season_7.office

fn advised_names() -> List<Text> {
  outlook.of(firm, runs).reminders.map(it => firm.caseload.returns[it.id].client)
}

test "the best reminders are listed in order, each with its own figures" {
  tab = open_after([])
  advice = outlook.of(firm, runs).reminders
  expect tab.texts(css(".reminders strong")) == advised_names()
  expect tab.texts(css(".reminders .unblocks")) == advice.map(it => {
    "Unblocks {it.hours_unblocked.to_fixed(1)} hours · {words.gain(it.gain)}"
  })

  // The second is Juniper Bakery, which holds up two owners, a partnership and its three owners.
  expect tab.texts(css(".owes"))[1] == "Owes 2 documents, holding up 6 returns"
  expect tab.texts(css(".owes"))[3] == "Owes 1 document, holding up 3 returns"
}

test "two reminders use up the day's, and there are two more tomorrow" {
  tab = open_after([])
  names = advised_names()
  press(tab, "Remind {names[0]}")
  expect tab.is_visible("1 of 2 left today") and tab.count(css(".bell")) == 1
  press(tab, "Remind {names[1]}")
  expect tab.count(css(".reminders .badge")) == 2
  expect tab.count(css(".reminders .primary:disabled")) == 4
  press(tab, "End day")
  expect tab.is_visible("2 of 2 left today") and tab.count(css(".reminders .badge")) == 0
  expect not text_of(tab, ".reminders").contains(names[0])
}

test "a client who's been reminded leaves the list at once, before the forecast catches up" {
  tab = open_after([])
  names = advised_names()
  tab.click("Remind {names[0]}")
  expect tab.count(css(".stale")) == 1 and tab.count(css(".reminders .primary")) == 3
}

test "undo takes back today's reminder and its forecast, but not a day" {
  tab = open_after(until(march(23)))
  before = text_of(tab, "main")
  expect tab.is_disabled("Undo")
  press(tab, css(".reminders li:first-child .primary"))
  expect text_of(tab, "main") != before
  press(tab, "Undo")
  expect text_of(tab, "main") == before and tab.is_disabled("Undo")

  press(tab, css(".reminders li:first-child .primary"))
  press(tab, "End day")
  expect tab.is_disabled("Undo")
}

test "a double click sends one reminder, though another row slides under the pointer" {
  tab = open_after(until(april(12)))
  tab.double_click(css(".reminders li:nth-child(2) .primary"))
  expect tab.is_visible("1 of 2 left today")
}

test "every figure follows Chase daily, until it's undone" {
  set_time_limit(120s)
  tab = open_after([], seed: 22)
  before = text_of(tab, "main")
  figures = ".summary em, .range, .unplanned, .figures .forecasted"
  expect tab.texts(css(figures)) == [
    "13 returns",
    "That's if you do nothing more. In at least 8 of 10 futures, the number is from 8 to 19.",
    "$47,420",
  ]
  expect tab.is_visible("Extend all 13 under 60%") and before.contains("Chasing may still save")

  press(tab, "Chase daily")
  expect tab.texts(css(figures)) == [
    "10 returns",
    "That's with your plan. In at least 8 of 10 futures, the number is from 6 to 16.",
    "Without the plan, about 13 would be late.",
    "$53,500",
  ]
  expect tab.is_visible("Extend all 12 under 60%")
  expect not text_of(tab, "main").contains("Chasing may still save")
  expect text_of(tab, ".terms .forecasted") == "· +4.0 on time | · +3.4 on time"
  expect tab.texts(css(".reminders li")).any(
    it => it.starts_with("Granite Vets") and it.contains("Unblocks 11.4 hours · no more on time")
  )
  expect text_of(tab, ".effect").ends_with("fewer late, and $6,080 more in fees.")

  press(tab, "Undo")
  expect text_of(tab, "main") == before and not tab.is_checked("Chase daily")
}

test "the panel says whom the plan will remind, after what's been done by hand" {
  set_time_limit(120s)
  wes = Move.decide(:remind(id_of("Wes Kerr", season_22)))
  alder = Move.decide(:remind(id_of("Alder Mill", season_22)))
  kestrel = Move.decide(:extend([id_of("Kestrel Print", season_22)]))
  cases: List<(List<Move>, Text)> = [
    ([], "Kestrel Print (32 hours held up) and Granite Vets (26 hours held up)"),
    ([wes], "Kestrel Print (32 hours held up)"),
    ([wes, alder], "nobody today"),
    ([kestrel], "Granite Vets (26 hours held up) and Alder Mill (25 hours held up)"),
  ]
  (moves, whom) = each(cases)
  tab = open_after([chase_daily] + moves, seed: 22)
  expect text_of(tab, ".planned").ends_with("plan will remind {whom}.")
}

test "tabs share the switch, and it outlasts a reload and the day" {
  set_time_limit(120s)
  (first, second) = (open_after(until(april(19))), open_tab("/"))
  first.click("Chase daily")
  expect second.is_checked("Chase daily")
  second.click("End day")
  first.reload()
  expect first.is_checked("Chase daily") and first.is_disabled("Undo")
  second.click("Chase daily")
  expect not first.is_checked("Chase daily")
}
