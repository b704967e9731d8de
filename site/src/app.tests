import test_tabs { BrowserTab, css, open_blank_tab, open_tab, role, wait }
import ./forecast/outlook
import ./rules/calendar { april, march, the_end }
import ./rules/moves { id_of, season_22, until }
import ./rules/season { Move }
import ./views/words
import ./visits { labels_between, open_after, press, runs, saved_text, text_of, tile }

with test_tabs

test "a first visit opens five weeks before the deadline, and then shows a forecast" {
  tab = open_tab("/")
  expect text_of(tab, ".today, .days-left") == "Monday, March 22 | 25 working days left"
  expect tab.is_visible("Playing out the rest of the season…")
  wait(100ms)
  expect text_of(tab, ".summary h2").starts_with("About ")
}

test "the headline gives the median and the range of the futures" {
  tab = open_after(until(april(5)))
  firm = season.replay(7, until(april(5))).office
  endings = outlook.of(firm, runs).forecast.endings
  late = endings.map(it => it.late).sorted()
  expect text_of(tab, ".summary h2") == "About {late[50]} returns will miss the deadline"
  expect text_of(tab, ".range").ends_with("from {late[10]} to {late[89]}.")

  filed = firm.caseload.returns.count(item => item.standing is :filed(_))
  fees = (endings.sum(it => it.net_fees) + 500) / 1000 * 10
  expect filed > 0
  expect text_of(tab, ".figures dd") == "{filed} | {48 - filed} | 0 | ${fees.with_commas()}"
}

test "the season is still there after a reload, and in a second tab" {
  set_time_limit(120s)
  tab = open_after([])
  press(tab, "End day")
  tab.reload()
  expect text_of(tab, ".today") == "Tuesday, March 23"
  press(open_tab("/"), "End day")
  expect text_of(tab, ".today, li.now") == "Wednesday, March 24 | 24"
}

test "a save that can't be read gives the first season, and a warning until that's played" {
  set_time_limit(120s)
  tab = open_after(until(march(24)))
  tab.store(:local, "season", "nonsense")
  tab.reload()
  expect text_of(tab, ".today") == "Monday, March 22"
  expect tab.texts(role(:alert)).has("Your saved season couldn't be read, so this is a new one.")
  tab.click("End day")
  expect tab.count(css(".unreadable")) == 0 and tab.stored(:local, "season.unread") == "nonsense"
}

test "however a save is damaged, the page either shows that season or warns that it can't" {
  set_time_limit(120s)
  whole = `{"seed":7,"moves":["end_day",{"decide":{"remind":0}}]}`
  saved = each(
    whole,
    "",
    whole.first_bytes(whole.size - 1),
    whole.replace("7", "-7"),
    whole.replace("0", "-1"),
    whole.replace("remind", "phone"),
    whole.replace("seed", "firm"),
  )
  tab = open_blank_tab()
  tab.store(:local, "futures", "{runs}")
  tab.store(:local, "season", saved)
  tab.visit("/")
  is_shown = tab.is_visible("Tuesday, March 23") and tab.is_visible("1 of 2 left today")
  expect is_shown == (saved == whole)
  expect tab.count(css(".unreadable")) == if is_shown { 0 } else { 1 }
}

test "the season goes on when it can't be saved" {
  tab = open_after([])
  tab.set_storage_full(true)
  press(tab, "End day")
  press(tab, "End day")
  expect text_of(tab, ".today") == "Wednesday, March 24"
}

test "today's moves are compared with the morning's forecast, until they're undone or the day ends" {
  tab = open_after(until(april(12)))
  expect tab.count(css(".effect")) == 0
  press(tab, "Hire Office assistant")
  before = outlook.of(season.replay(7, until(april(12))).office, runs).forecast
  after = outlook.of(
    season.replay(7, until(april(12)) + [Move.decide(:hire(:assistant))]).office,
    runs,
  ).forecast
  fewer = (before.mean_late() - after.mean_late()).to_fixed(1)
  more = words.rough_dollars(after.mean_fees() - before.mean_fees())
  expect text_of(tab, ".effect") == "Today's moves: {fewer} fewer late, and {more} more in fees."
  tab.click("Undo")
  expect tab.count(css(".effect")) == 0
  press(tab, "Hire Office assistant")
  press(tab, "End day")
  expect tab.count(css(".effect")) == 0
}

test "every tab fits a phone, with End day in reach" {
  set_time_limit(120s)
  tab = open_after(until(april(16)))
  tab.resize(360, 740)
  for book in ["Map", "List", "Journal"] {
    tab.click(role(:tab, book))
    expect not tab.overflows_horizontally(css("html"))
  }

  expect tab.bounding_box("End day").y < 60.0
}

test "everything that has a tooltip can be given the keyboard's focus" {
  tab = open_after(until(each(april(16), the_end)))
  for target in [
    role(:tab, "List"), role(:tab, "Journal"), role(:tab, "Map"), css(tile(id_of("Uma Abbott"))),
  ] {
    tab.click(target)
    expect tab.count(css("[data-tip]")) > 0
    expect tab.count(css("[data-tip]:not(button):not([tabindex])")) == 0
  }
}

test "running forecasts leaves the season as it would have been without them" {
  set_time_limit(120s)
  tab = open_after(until(april(20)))
  saved = tab.stored(:local, "season")
  for choice in ["400 futures", "100 futures"] {
    tab.type("Futures to run", choice)
    wait(100ms)
  }

  expect tab.stored(:local, "season") == saved
  for _ in 0..4 { press(tab, "End day") }

  // No forecast is ever run on this season.
  returns = season.replay(7, until(the_end)).office.caseload.returns
  filed = returns.filter(item => item.is_filed()).map(item => item.client)
  expect tab.texts(css(".tile[data-tone=filed] .client")).sorted() == filed.sorted()
}

test "a forecast is marked as stale until it has the number of futures that was asked for" {
  tab = open_after(until(april(22)))
  tab.type("Futures to run", "400 futures")
  expect tab.count(css(".stale")) == 1
  wait(100ms)
  expect tab.count(css(".stale")) == 0
}

test "two tabs share the day's two reminders" {
  first = open_after(until(april(12)))
  second = open_tab("/")
  wait(100ms)
  first.click(css(".reminders li:nth-child(1) .primary"))
  second.click(css(".reminders li:nth-child(2) .primary"))
  wait(100ms)
  for tab in [first, second] { expect tab.is_visible("0 of 2 left today") }
  press(first, "Undo")
  expect second.is_visible("1 of 2 left today")
}

test "clicking about at random breaks nothing" {
  set_time_limit(10m)
  open_after(until(each(april(9), april(16), april(23)))).run_random_steps(40)
}

test "on a phone, Wednesday, April 7 is on one line" {
  set_time_limit(120s)
  tab = open_after(until(april(7)))
  tab.resize(390, 800)
  expect text_of(tab, ".today") == "Wednesday, April 7"
  expect tab.bounding_box(css(".today")).height < 26.0
}

type Scene = paused | playing | rushed_file | other_file

fn set_scene(tab: BrowserTab, scene: Scene, moves: List<Move>) {
  tab.store(:local, "season", saved_text(moves, 22))
  tab.reload()
  wait(100ms)
  match scene {
    :paused => {}
    :playing => tab.press("p")
    :rushed_file => tab.press_in(css(tile(id_of("Orchard Realty", season_22))), "enter")
    :other_file => tab.press_in(css(tile(id_of("Juniper Bakery", season_22))), "enter")
  }

  wait(500ms)
}

// End day, Undo and a switch count every click, and New season draws another firm each time.
const counts_each_click: List<Text> = ["End day", "Undo", "Chase daily", "New season"]

// This finds the buttons on the page, so it also covers any that are added.
test "a double click on a button does just what one click does" {
  set_time_limit(5m)
  scene = each(Scene.all)
  moves = until(april(20)) + [
    Move.decide(:rush(id_of("Orchard Realty", season_22))),
    :decide(:replan(:book(:assistant, april(23)))),
  ]
  clients = season.replay(22, moves).office.caseload.returns.map(it => it.client)
  tab = open_after(moves, seed: 22)
  set_scene(tab, scene, moves)
  labels = labels_between(tab, '[', ']').filter(label => {
    is_usable = not label.ends_with(", disabled") and not label.ends_with(", on")
    is_usable and not counts_each_click.has(label) and not clients.any(it => label.starts_with(it))
  })

  expect labels.any(it => it is "Play" | "Pause" | "Rush" | "Stop rushing")
  for label in labels {
    outcomes = [false, true].map(is_double => {
      set_scene(tab, scene, moves)
      if is_double { tab.double_click(label) } else { tab.click(label) }
      (
        label,
        tab.stored(:local, "season"),
        tab.count(css("[aria-label=Pause]")),
        tab.count(css("dialog")),
      )
    })

    expect outcomes[0] == outcomes[1]
  }
}
