import test_tabs { css }
import ../forecast/outlook
import ../rules/calendar { april }
import ../rules/moves { chase_daily, until }
import ../rules/season { Move }
import ../visits { open_after, open_file, press, runs, text_of }

with test_tabs

test "the headline gives the median and the range of the futures" {
  tab = open_after(until(april(5)))
  firm = season.replay(7, until(april(5))).office
  endings = outlook.of(firm, runs).forecast.endings
  late = endings.map(it => it.late).sorted()
  expect text_of(tab, ".summary h2") == "About {late[50]} returns will miss the deadline"
  expect text_of(tab, ".range").ends_with("from {late[10]} to {late[89]}.")

  filed = firm.caseload.returns.count(item => item.standing is :filed(_))
  fees = (endings.sum(it => it.net_fees) + 500) / 1000 * 10
  expect filed > 0
  expect text_of(tab, ".figures dd") == "{filed} | {48 - filed} | 0 | ${fees.with_commas()}"
}

test "today's moves are compared with the morning's forecast, until they're undone or the day ends" {
  tab = open_after(until(april(12)))
  expect tab.count(css(".effect")) == 0
  press(tab, "Hire Office assistant")
  before = outlook.of(season.replay(7, until(april(12))).office, runs).forecast
  after = outlook.of(
    season.replay(7, until(april(12)) + [Move.decide(:hire(:assistant))]).office,
    runs,
  ).forecast
  fewer = (before.mean_late() - after.mean_late()).to_fixed(1)
  more = words.rough_dollars(after.mean_fees() - before.mean_fees())
  expect text_of(tab, ".effect") == "Today's moves: {fewer} fewer late, and {more} more in fees."
  tab.click("Undo")
  expect tab.count(css(".effect")) == 0
  press(tab, "Hire Office assistant")
  press(tab, "End day")
  expect tab.count(css(".effect")) == 0
}

test "today's moves say so when a rush changes nothing that would show" {
  set_time_limit(120s)
  (client, effect) = each(
    ("Bea Lowe", "no change in the number late, and $10 more in fees"),
    ("Greta Walsh", "0.1 fewer late, and no change in fees"),
    ("Zoe Amari", "no change in the number late, and no change in fees"),
    ("Nils Gallo", "0.4 more late, and $440 less in fees"),
  )
  tab = open_after([chase_daily] + until(april(7)), seed: 22)
  open_file(tab, client)
  press(tab, "Rush")
  tab.click("Close")
  expect text_of(tab, ".effect") == "Today's moves: {effect}."
}
