import test_tabs { BrowserTab, css, role, wait }
import ../rules/calendar { april, the_end }
import ../rules/moves { id_of, season_22, until }
import ../rules/season { Move }
import ../visits { labels_between, open_after, open_file, press, text_of }

with test_tabs

test "each key does what the guide says" {
  tab = open_after(until(april(12)) + [Move.decide(:hire(:assistant))])
  tab.press("u")
  expect tab.is_enabled("Hire Office assistant")
  tab.press("p")
  expect tab.is_visible("Pause")
  tab.press("e")
  expect text_of(tab, ".today") == "Tuesday, April 13"
  tab.press("?")
  expect tab.is_visible("The forecast") and not tab.is_visible("Pause")
}

test "a key that's held, typed in a search or pressed over a file doesn't burn days" {
  tab = open_after(until(april(12)))
  tab.key_down("e")
  tab.key_repeat("e")
  tab.key_up("e")
  open_file(tab, "Ironwood Builders")
  tab.press("e")
  tab.click("Close")
  tab.click(role(:tab, "List"))
  tab.press_in(css("input[type=search]"), "e")
  expect text_of(tab, ".today") == "Tuesday, April 13"
}

test "keys that are typed over the guide, a question or Compare help play nothing" {
  set_time_limit(120s)
  tab = open_after([], seed: 22)
  press(tab, "Remind Granite Vets")
  saved = tab.stored(:local, "season")
  for opener in ["Guide", "New season", "Compare help"] {
    press(tab, opener)
    expect tab.count(css("dialog")) == 1
    for key in ["e", "p", "u", "escape"] { tab.press(key) }
    expect tab.count(css("dialog")) == 0
    expect tab.stored(:local, "season") == saved and tab.is_visible("Play")
  }
}

test "after the deadline, only the guide's key does anything" {
  tab = open_after(
    [Move.decide(:remind(id_of("Granite Vets", season_22)))] + until(the_end),
    seed: 22,
  )
  (saved, shown) = (tab.stored(:local, "season"), tab.screen())
  for key in ["e", "p", "u"] {
    tab.press(key)
    expect tab.stored(:local, "season") == saved and tab.screen() == shown
  }

  tab.press("?")
  expect tab.count(css(".guide")) == 1
}

test "typing in one of the List's menus plays nothing, and the keys work again once it's closed" {
  set_time_limit(120s)
  tab = open_after([], seed: 22)
  press(tab, "Remind Granite Vets")
  tab.click(role(:tab, "List"))
  tab.click(role(:button, each("Filter by Kind", "Filter by Stage", "Columns")))
  if each(false, true) { tab.focus(css(".table-choices label:first-child input")) }
  for key in "personalu?".chars { tab.press("{key}") }
  wait(5s)
  expect text_of(tab, ".today") == "Monday, March 22" and tab.is_visible("Play")
  expect tab.count(css(".guide")) == 0 and tab.is_visible("Sent today")

  tab.press("escape")
  tab.press("e")
  expect text_of(tab, ".today") == "Tuesday, March 23"
}

test "typing the whole name of any choice in a menu plays nothing, even if it has spaces" {
  set_time_limit(120s)
  tab = open_after([Move.decide(:remind(id_of("Granite Vets", season_22)))], seed: 22)
  saved = tab.stored(:local, "season")
  tab.click(role(:tab, "List"))
  tab.click(role(:button, each("Filter by Kind", "Filter by Stage", "Columns")))
  choices = tab.texts(css(".table-choices label span"))
  expect choices.any(choice => choice.has(' '))
  for choice in choices {
    for key in choice.lower_ascii().chars {
      tab.press(if key == ' ' { "space" } else { "{key}" })
    }

    expect tab.stored(:local, "season") == saved and tab.is_visible("Play")
    expect tab.texts(css(".table-choices label span")) == choices
  }
}

test "Space still opens a menu, ticks a choice and closes it" {
  tab = open_after([], seed: 22)
  tab.click(role(:tab, "List"))
  tab.press_in("Filter by Kind", "space")
  for key in ["x", "tab", "space"] { tab.press(key) }
  expect tab.is_checked("Partnership")
  for key in ["shift+tab", "space"] { tab.press(key) }
  expect tab.texts(css(".table-choices label")).is_empty()
}

fn expect_shortcuts_idle(tab: BrowserTab) {
  saved = tab.stored(:local, "season")
  for command in commands {
    tab.press(command.keys)
    expect tab.stored(:local, "season") == saved
    expect tab.is_visible("Play") and tab.count(css("dialog")) == 0
  }
}

// This finds the menus and fields on the page, so it also covers any that are added.
test "no shortcut does anything in any menu or field" {
  set_time_limit(120s)
  tab = open_after(until(each(april(12), april(16), the_end)) + [Move.decide(:hire(:assistant))])
  tab.click(role(:tab, "List"))
  openers = "[popovertarget], [aria-haspopup]"
  (menus, fields) = (tab.texts(css(openers)), labels_between(tab, '<', ':'))
  expect menus.size >= 3 and fields.size >= 2

  for field in fields {
    tab.focus(field)
    expect_shortcuts_idle(tab)
    if field == "Search" { tab.type(field, "") }
  }

  for menu in menus {
    tab.click(css(openers, text: menu))
    expect_shortcuts_idle(tab)
    tab.press("tab")
    expect_shortcuts_idle(tab)
    tab.press("escape")
  }

  tab.press("?")
  expect tab.count(css(".guide")) == 1
}

test "a tooltip isn't a menu, so the keys work while one shows" {
  tab = open_after(until(april(12)))
  tab.hover("Guide")
  wait(2s)
  expect tab.is_visible("How it works")
  tab.press("e")
  expect text_of(tab, ".today") == "Tuesday, April 13"
}
