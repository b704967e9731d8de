import test_tabs { BrowserTab, css, role }
import ../rules/calendar { april, march, the_end }
import ../rules/moves { until }
import ../rules/season { Move }
import ../visits { open_after, open_file, text_of }

with test_tabs

// On a phone, one line of any date is shorter than this, and two are taller.
const one_line = 26.0

fn dates_in(tab: BrowserTab, selector: Str) -> Int {
  text = text_of(tab, selector)
  ["Mar ", "March ", "Apr ", "April "].sum(month => text.split_text(month).list().size - 1)
}

// The chart's labels and the panels' notes are boxes of their own, and a select never wraps.
fn expect_whole_dates(tab: BrowserTab) {
  boxes = ".date, .note"
  expect dates_in(tab, "body") == dates_in(tab, "{boxes}, select")
  for width in [320, 360, 390, 430] {
    tab.resize(width, 800)
    expect tab.bounding_boxes(css("{boxes}, .today")).all(box => box.height < one_line)
    expect not tab.overflows_horizontally(css("html, .today"))
  }
}

test "every date is on one line on a phone, on the longest dates and in each part of the season" {
  set_time_limit(120s)
  help = [Move.decide(:hire(:preparer)), :decide(:replan(:book(:assistant, april(23))))]
  (day, heading) = each(
    (march(24), "Wednesday, March 24"),
    (april(7), "Wednesday, April 7"),
    (april(21), "Wednesday, April 21"),
    (the_end, "The deadline has passed"),
  )
  tab = open_after(help + until(day), seed: 52)
  expect text_of(tab, ".today") == heading
  open_file(tab, "Bright Dental")
  expect_whole_dates(tab)
  tab.click("Close")
  tab.click(role(:tab, "Journal"))
  tab.click("Guide")
  expect_whole_dates(tab)
}
