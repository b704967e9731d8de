import test_tabs { css, open_tab, role, wait }
import ./rules/calendar { april, march, the_end }
import ./rules/moves { id_of, until }
import ./visits { open_after, press, text_of, tile }

with test_tabs

test "a first visit opens five weeks before the deadline, and then shows a forecast" {
  tab = open_tab("/")
  expect text_of(tab, ".today, .days-left") == "Monday, March 22 | 25 working days left"
  expect tab.is_visible("Playing out the rest of the season…")
  wait(100ms)
  expect text_of(tab, ".summary h2").starts_with("About ")
}

test "README.md's example plays as it's shown" {
  set_time_limit(5m)
  tab = open_tab("/")
  wait(100ms)
  figures = ".summary h2, .range, .figures .forecasted"
  expect tab.texts(css(figures)) == [
    "About 13 returns will miss the deadline",
    "That's if you do nothing more. In at least 8 of 10 futures, the number is from 8 to 19.",
    "$47,420",
  ]

  press(tab, "Chase daily")
  expect tab.texts(css(figures)) == [
    "About 11 returns will miss the deadline",
    "That's with your plan. In at least 8 of 10 futures, the number is from 6 to 17.",
    "$52,870",
  ]

  press(tab, "Compare help")
  expect text_of(tab, ".verdict b") == "Best: both helpers from Apr 5."
  expect tab.texts(css("tr:has(.best) td"))[1..3] == ["1.8", "$59,780"]
  tab.click("Book Both helpers from Apr 5")
  for day in march(22)..the_end {
    tab.click("End day")
    if day == april(16) { tab.click("End the day") }
  }

  expect tab.texts(css(".outcome dd"))
    == ["44", "0", "4", "$3,150", "$55,800", "31", "0", "17", "$0", "$39,300"]
  expect text_of(tab, ".worth") == "Your choices earned the firm $16,500."
}

test "every tab fits a phone, with End day in reach" {
  set_time_limit(120s)
  tab = open_after(until(april(16)))
  tab.resize(360, 740)
  for book in ["Map", "List", "Journal"] {
    tab.click(role(:tab, book))
    expect not tab.overflows_horizontally(css("html"))
  }

  expect tab.bounding_box("End day").y < 60.0
}

test "everything that has a tooltip can be given the keyboard's focus" {
  tab = open_after(until(each(april(16), the_end)))
  for target in [
    role(:tab, "List"), role(:tab, "Journal"), role(:tab, "Map"), css(tile(id_of("Uma Abbott"))),
  ] {
    tab.click(target)
    expect tab.count(css("[data-tip]")) > 0
    expect tab.count(css("[data-tip]:not(button):not([tabindex])")) == 0
  }
}

test "clicking about at random breaks nothing" {
  set_time_limit(10m)
  open_after(until(each(april(9), april(16), april(23)))).run_random_steps(40)
}
