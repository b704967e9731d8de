import test_tabs { open_tab }
import ../rules/calendar { april, march }
import ../rules/moves { id_of, season_22, until }
import ../rules/season { Move }
import ../visits { open_after, press, saved_text }

with test_tabs

// April 16 has every question.
const april_16 = until(april(16)) + [Move.decide(:hire(:preparer))]

table Question | opener: Str             | yes: Str      | outcome: Str {
  end_day      | "End day"               | "End the day" | "no day was ended"
  extend       | "Extend the long shots" | "Extend them" | "nothing was extended"
  start_over   | "New season"            | "Start over"  | "no new one was started"
}

type Change = none_at_all | made_and_undone | reminder_unheard | day_unheard | firm_unheard

test "a yes acts just when no other tab has changed the season, whether or not this one heard" {
  set_time_limit(120s)
  question = each(Question.all)
  change = each(Change.all)
  tab = open_after(april_16, seed: 22)
  press(tab, question.opener)
  match change {
    :none_at_all => {}
    :made_and_undone => {
      other = open_tab("/")
      other.click("Hire Office assistant")
      other.click("Undo")
    }
    :reminder_unheard => {
      moves = april_16 + [Move.decide(:remind(id_of("Orchard Realty", season_22)))]
      tab.store(:local, "season", saved_text(moves, 22), is_heard: false)
    }
    :day_unheard =>
      tab.store(:local, "season", saved_text(april_16 + [Move.end_day], 22), is_heard: false)
    :firm_unheard => tab.store(:local, "season", saved_text(until(march(30)), 7), is_heard: false)
  }

  saved = tab.stored(:local, "season")
  press(tab, question.yes)
  is_refused = change != :none_at_all
  expect (tab.stored(:local, "season") == saved) == is_refused
  expect tab.is_visible("The season moved on, so {question.outcome}.") == is_refused
}
