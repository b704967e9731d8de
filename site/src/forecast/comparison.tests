import ../rules/calendar { april, march, opening_day, the_end }
import ../rules/moves { chase_daily, until }
import ../rules/season { Move }
import ../views/words

fn office_after(moves: List<Move>) -> Office { season.replay(22, moves).office }

fn bookings_offered(office: Office) -> List<Bookings> { options(office).map(it => it.bookings()) }

fn figures(made: Comparison, bookings: Bookings) -> Text {
  trial = made.trials.first_where(it => it.bookings == bookings) else panic("it wasn't tried")
  "{trial.mean_late.to_fixed(1)}, {words.rough_dollars(trial.mean_fees)}"
}

test "with Chase daily on, season 22 does best with both helpers from April 5" {
  made = of(office_after([chase_daily]), 100)
  expect made.trials.size == 16
  expect figures(made, Bookings {}) == "10.6, $53,500"
  expect figures(made, Bookings { preparer: march(24) }) == "6.6, $55,740"
  expect figures(made, Bookings { assistant: april(12) }) == "7.3, $56,100"
  best = made.trials[made.best]
  expect best.bookings == Bookings { preparer: april(5), assistant: april(5) }
    and best.wages == 3150
  expect figures(made, best.bookings) == "1.4, $60,200"
}

test "with no chasing, it does best with both from April 19" {
  made = of(office_after([]), 100)
  best = made.trials[made.best].bookings
  expect best == Bookings { preparer: april(19), assistant: april(19) }
    and figures(made, best) == "9.9, $50,750"
}

test "the options start on the earliest day and each later Monday, and leave out who's hired" {
  alone = bookings_offered(office_after([])).filter(it => it.assistant is none)
  expect alone.filter_map(it => it.preparer)
    == [march(24), march(29), april(5), april(12), april(19)]

  hired = until(april(8)) + [Move.decide(:hire(:preparer))]
  expect bookings_offered(office_after(hired))
    == [Bookings {}, Bookings { assistant: april(12) }, Bookings { assistant: april(19) }]
  expect bookings_offered(office_after(hired + [Move.decide(:hire(:assistant))])) == [Bookings {}]
  expect [april(21), april(22), the_end].map(day => bookings_offered(office_after(until(day))).size)
    == [4, 1, 1]
}

test "what's booked already makes no difference to the options, and comes first if it isn't one" {
  (start, added) = each((march(26), 1), (march(29), 0))
  booked = of(office_after([chase_daily, :decide(:replan(:book(:assistant, start)))]), 5)
  unbooked = of(office_after([chase_daily]), 5)
  expect booked.trials[added..] == unbooked.trials
  expect (booked.trials[0].choice is :keep(_)) == (added == 1)
  if added == 0 { expect booked.best == unbooked.best }
}

type OpenDay = Int where opening_day <= it <= deadline

test "any bookings are tried just once, and get the forecast's own figures" (
  day: OpenDay,
  wanted: Bookings,
) {
  office = office_after([chase_daily, :decide(:replan(:rebook(wanted)))] + until(day))
  made = of(office, 2)
  shown = forecast.of(office, forecast.imagine_futures(office, 2))
  own = made.trials.filter(it => it.bookings == office.plan.bookings)
  expect own.map(it => (it.mean_late, it.mean_fees)) == [(shown.mean_late(), shown.mean_fees())]
  expect made.trials[made.best].mean_fees >= shown.mean_fees()
  expect made.trials[made.current] == own[0]
  is_an_option = bookings_offered(office).has(office.plan.bookings)
  expect made.trials.count(it => it.choice is :keep(_)) == if is_an_option { 0 } else { 1 }
  if not is_an_option { expect made.current == 0 and own[0].choice is :keep(_) }
}

test "a tie goes to the lowest wages, and then to the first" {
  trials = [(5, 0), (9, 300), (9, 200), (9, 200), (8, 100)].map(((total_fees, wages)) => {
    Trial {
      choice: :no_more_help,
      bookings: Bookings {},
      wages,
      mean_late: 0.0,
      mean_fees: 0.0,
      total_fees,
    }
  })

  expect best_of(trials) == 2
}
