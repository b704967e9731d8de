import test_tabs { css }
import ../rules/calendar { april }
import ../rules/moves { until }
import ../visits { open_after, press, text_of }

with test_tabs

test "the welcome leads to the guide, and gives way to the news after a day" {
  tab = open_after([])
  tab.click(css(".welcome button"))
  expect tab.is_visible("The forecast")
  tab.click("Got it")
  expect not tab.is_visible("The forecast")
  press(tab, "End day")
  expect tab.count(css(".welcome")) == 0 and tab.count(css(".yesterday")) == 1
}

test "the guide says how long a reopened return can be extended" {
  tab = open_after(until(april(23)))
  tab.press("?")
  expect text_of(tab, ".guide").contains(
    "reopens a filed return in the mail of Apr 16 or later, you can still extend it while it's open, through Apr 23"
  )
}

test "the guide explains the plan, and says that the forecast counts on it" {
  tab = open_after(until(april(23)))
  tab.press("?")
  for phrase in ["Chase daily uses", "free to move or cancel", "The forecast counts on your plan"] {
    expect text_of(tab, ".guide").contains(phrase)
  }
}

test "the guide explains a rush" {
  tab = open_after(until(april(23)))
  tab.press("?")
  for phrase in ["Press Rush", "any businesses that it waits for", "Stop rushing drops it"] {
    expect text_of(tab, ".guide").contains(phrase)
  }
}
