import test_tabs { BrowserTab, css, wait }
import ../forecast/outlook
import ../rules/calendar { april, march, the_end }
import ../rules/moves { id_of, until }
import ../rules/season { Move }
import ../visits { drawn_percent, open_after, runs, text_of }

with test_tabs

fn points_of(tab: BrowserTab, selector: Str) -> List<Text> {
  (tab.attribute(css(selector), "points") else "").words().list().map(point => Text(point))
}

test "the line so far has a point for each morning" {
  tab = open_after(until(march(25)))
  expected = [march(22), march(23), march(24), march(25)].map(
    day => "{day},{48 - season.replay(7, until(day)).office.filed_count()}"
  )
  drawn = points_of(tab, "polyline.so-far")
  expect drawn[0] == "0,48" and drawn[march(22)..] == expected
}

test "the fan opens from today's count, and ends at the futures' median and range" {
  moves = [Move.decide(:extend([id_of("Ironwood Builders")]))] + until(april(5))
  tab = open_after(moves)
  firm = season.replay(7, moves).office
  filed = outlook.of(firm, runs).forecast.endings.map(it => 44 - it.late).sorted()
  expect text_of(tab, ".due") == "44 due by Apr 23" and drawn_percent(tab, ".due") == 92

  middle = points_of(tab, "polyline.middle")
  expect middle[0] == "15,{48 - firm.filed_count()}" and middle[15] == "30,{48 - filed[50]}"
  expect points_of(tab, "polygon")[15..17] == ["30,{48 - filed[89]}", "30,{48 - filed[10]}"]

  // The bars run from the fewest filed to the most.
  expect tab.count(css(".endings rect")) == Set.of(filed).size
  expect tab.attribute(css(".endings rect:first-of-type"), "width")
    == "{filed.count(it => it == filed[0])}"
  expect tab.attribute(css(".endings rect:first-of-type"), "y") == "{47 - filed[0]}.6"
}

test "the number of futures can be changed, and is remembered" {
  tab = open_after(until(april(22)))
  tab.type("Futures to run", "2,000 futures")
  wait(100ms)
  endings = outlook.of(season.replay(7, until(april(22))).office, 2000).forecast.endings
  most_late = endings.map(it => it.late).max()
  expect tab.attribute(css(".endings rect:first-of-type"), "width")
    == "{endings.count(it => it.late == most_late)}"
  tab.reload()
  expect tab.value("Futures to run") == "2000"
}

test "at the end, the season left alone is drawn beside the real one" {
  tab = open_after([Move.decide(:extend([id_of("Maple Row Cafe")]))] + until(the_end))
  expect points_of(tab, "polyline.left-alone")[30] == "30,11"
  expect points_of(tab, "polyline.so-far")[30] != "30,11" and tab.count(css("polygon")) == 0
}
