import test_tabs { BrowserTab, css, wait }
import ../rules/calendar { april, march, the_end }
import ../rules/moves { until }
import ../rules/season { Move }
import ../visits { open_after, text_of }

with test_tabs

test "a double click on End day on April 15 doesn't lose the last day for extensions" {
  tab = open_after(until(april(15)), seed: 22)
  tab.double_click("End day")
  expect text_of(tab, ".today") == "Friday, April 16"
  expect text_of(tab, "dialog").contains("Extensions will close")
}

type Way = button | key

fn end_day_by(way: Way, tab: BrowserTab) {
  match way {
    :button => tab.click("End day")
    :key => tab.press("e")
  }
}

test "by button or by key, End day asks on April 16, and on no other day" {
  set_time_limit(120s)
  way = each(Way.all)
  tab = open_after([], seed: 52)
  for day in march(22)..the_end {
    expect text_of(tab, ".today") == calendar.long_date(day)
    end_day_by(way, tab)
    expect tab.count(css("dialog")) == if day == april(16) { 1 } else { 0 }
    if day == april(16) {
      expect tab.is_focused("Not yet")
      tab.click("End the day")
    }
  }

  expect text_of(tab, ".today") == "The deadline has passed"
}

test "Not yet and Escape change nothing, and no day passes behind the question" {
  set_time_limit(120s)
  tab = open_after(until(april(16)), seed: 22)
  saved = tab.stored(:local, "season")
  tab.click("Play")
  end_day_by(each(Way.all), tab)
  wait(5s)
  if each(true, false) { tab.click("Not yet") } else { tab.press("escape") }
  expect tab.count(css("dialog")) == 0 and tab.stored(:local, "season") == saved
}

test "End day doesn't ask on April 16 if no return is open" {
  caseload = season.replay(22, until(april(16))).office.caseload
  open = caseload.ids_where(id => caseload.returns[id].is_open())
  tab = open_after(until(april(16)) + [Move.decide(:extend(open))], seed: 22)
  tab.click("End day")
  expect text_of(tab, ".today") == "Monday, April 19"
}
