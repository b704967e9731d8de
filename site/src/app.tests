import test_tabs { css, open_tab, wait }
import ./forecast/outlook
import ./rules/season
import ./visits { days, open_after, press, runs, text_of }

with test_tabs

test "a first visit opens five weeks before the deadline, and then shows a forecast" {
  tab = open_tab("/")
  expect text_of(tab, ".today, .days-left") == "Monday, March 22 | 25 working days left"
  expect tab.is_visible("Playing out the rest of the season…")
  wait(100ms)
  expect text_of(tab, ".summary h2").starts_with("About ")
}

test "the headline gives the median and the range of the futures" {
  tab = open_after(days(10))
  firm = season.replay(7, days(10)).office
  endings = outlook.of(firm, runs).forecast.endings
  late = endings.map(it => it.late).sorted()
  expect text_of(tab, ".summary h2") == "About {late[50]} returns will miss the deadline"
  expect text_of(tab, ".range").ends_with("from {late[10]} to {late[89]}.")

  filed = firm.caseload.returns.count(item => item.standing is :filed(_))
  fees = (endings.sum(it => it.net_fees) + 500) / 1000 * 10
  expect filed > 0
  expect text_of(tab, ".figures dd") == "{filed} | {48 - filed} | 0 | ${fees.with_commas()}"
}

test "the season is still there after a reload, and in a second tab" {
  tab = open_after([])
  press(tab, "End day")
  tab.reload()
  expect text_of(tab, ".today") == "Tuesday, March 23"
  press(open_tab("/"), "End day")
  expect text_of(tab, ".today, li.now") == "Wednesday, March 24 | 24"
}

test "a save that can't be read gives the first season" {
  tab = open_after(days(2))
  tab.store(:local, "season", "nonsense")
  tab.reload()
  expect text_of(tab, ".today") == "Monday, March 22"
}

test "the season goes on when it can't be saved" {
  tab = open_after([])
  tab.set_storage_full(true)
  press(tab, "End day")
  press(tab, "End day")
  expect text_of(tab, ".today") == "Wednesday, March 24"
}
