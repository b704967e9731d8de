import test_tabs { css, open_tab }
import ../rules/calendar { april, march }
import ../rules/moves { id_of, season_22, until }
import ../rules/season { Move }
import ../visits { open_after, press, saved_text, text_of }
import ./extensions { worst_on }

with test_tabs

// April 16 has every question.
const april_16 = until(april(16)) + [Move.decide(:hire(:preparer))]

table Question | opener: Str             | yes: Str      | outcome: Str {
  end_day      | "End day"               | "End the day" | "no day was ended"
  extend       | "Extend the long shots" | "Extend them" | "nothing was extended"
  start_over   | "New season"            | "Start over"  | "no new one was started"
}

type Change = none_at_all | made_and_undone | reminder_unheard | day_unheard | firm_unheard

test "a yes acts just when no other tab has changed the season, whether or not this one heard" {
  set_time_limit(120s)
  question = each(Question.all)
  change = each(Change.all)
  tab = open_after(april_16, seed: 22)
  press(tab, question.opener)
  match change {
    :none_at_all => {}
    :made_and_undone => {
      other = open_tab("/")
      other.click("Hire Office assistant")
      other.click("Undo")
    }
    :reminder_unheard => {
      moves = april_16 + [Move.decide(:remind(id_of("Orchard Realty", season_22)))]
      tab.store(:local, "season", saved_text(moves, 22), is_heard: false)
    }
    :day_unheard =>
      tab.store(:local, "season", saved_text(april_16 + [Move.end_day], 22), is_heard: false)
    :firm_unheard => tab.store(:local, "season", saved_text(until(march(30)), 7), is_heard: false)
  }

  saved = tab.stored(:local, "season")
  press(tab, question.yes)
  is_refused = change != :none_at_all
  expect (tab.stored(:local, "season") == saved) == is_refused
  expect tab.is_visible("The season moved on, so {question.outcome}.") == is_refused
}

test "whatever another tab does while End day is asking, a yes ends no day" {
  set_time_limit(120s)
  asking = open_after(until(april(16)) + [Move.decide(:hire(:preparer))], seed: 22)
  other = open_tab("/")
  asking.click("End day")
  for label in each(
    ["End day", "End the day"],
    ["Undo"],
    ["Hire Office assistant", "Undo"],
    ["New season", "Start over"],
  ) {
    other.click(label)
  }

  saved = other.stored(:local, "season")
  press(asking, "End the day")
  expect asking.stored(:local, "season") == saved
  expect asking.is_visible("The season moved on, so no day was ended.")
}

test "a yes comes too late if another tab has ended the day" {
  tab = open_after(until(april(15)))
  press(tab, "Extend all {worst_on(april(15)).size} under 60%")
  press(open_tab("/"), "End day")
  press(tab, "Extend them")
  expect tab.is_visible("The season moved on, so nothing was extended.")
  expect tab.count(css(".tile[data-tone=extended]")) == 0
}

const no_new_season = "The season moved on, so no new one was started."

test "Start over spares a firm that another tab has begun since the question" {
  set_time_limit(120s)
  tab = open_after(until(march(24)), seed: 22)
  tab.click("New season")
  other = open_tab("/")
  other.click("New season")
  other.click("Start over")
  for _ in 0..6 { other.click("End day") }
  clients = text_of(other, ".tile .client")

  press(tab, "Start over")
  expect tab.is_visible(no_new_season)
  for shown in [tab, other] {
    expect text_of(shown, ".today, .tile .client") == "Tuesday, March 30 | {clients}"
    shown.reload()
    expect text_of(shown, ".today, .tile .client") == "Tuesday, March 30 | {clients}"
  }
}

test "Start over gives way to another tab's reminder, and works when it's asked again" {
  set_time_limit(120s)
  tab = open_after(until(march(24)), seed: 22)
  clients = text_of(tab, ".tile .client")
  other = open_tab("/")
  press(tab, "New season")
  other.click(css(".reminders li:first-child .primary"))
  press(tab, "Start over")
  expect tab.is_visible(no_new_season) and tab.is_visible("Sent today")

  press(tab, "New season")
  press(tab, "Start over")
  expect text_of(tab, ".today") == "Monday, March 22" and text_of(tab, ".tile .client") != clients
}
