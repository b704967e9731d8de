import test_tabs { css }
import ../visits { days, open_after, press, text_of }

with test_tabs

test "a double click on End day on April 15 doesn't lose the last day for extensions" {
  tab = open_after(days(18), seed: 22)
  tab.double_click("End day")
  expect text_of(tab, ".today") == "Friday, April 16"
  expect text_of(tab, "dialog").contains("Extensions will close")
}
