import test_tabs { css, open_tab, role, wait }
import ./rules/calendar { april, the_end }
import ./rules/moves { id_of, until }
import ./visits { open_after, text_of, tile }

with test_tabs

test "a first visit opens five weeks before the deadline, and then shows a forecast" {
  tab = open_tab("/")
  expect text_of(tab, ".today, .days-left") == "Monday, March 22 | 25 working days left"
  expect tab.is_visible("Playing out the rest of the season…")
  wait(100ms)
  expect text_of(tab, ".summary h2").starts_with("About ")
}

test "every tab fits a phone, with End day in reach" {
  set_time_limit(120s)
  tab = open_after(until(april(16)))
  tab.resize(360, 740)
  for book in ["Map", "List", "Journal"] {
    tab.click(role(:tab, book))
    expect not tab.overflows_horizontally(css("html"))
  }

  expect tab.bounding_box("End day").y < 60.0
}

test "everything that has a tooltip can be given the keyboard's focus" {
  tab = open_after(until(each(april(16), the_end)))
  for target in [
    role(:tab, "List"), role(:tab, "Journal"), role(:tab, "Map"), css(tile(id_of("Uma Abbott"))),
  ] {
    tab.click(target)
    expect tab.count(css("[data-tip]")) > 0
    expect tab.count(css("[data-tip]:not(button):not([tabindex])")) == 0
  }
}

test "clicking about at random breaks nothing" {
  set_time_limit(10m)
  open_after(until(each(april(9), april(16), april(23)))).run_random_steps(40)
}
