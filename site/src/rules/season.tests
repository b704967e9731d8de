import ../forecast/forecast
import ../forecast/outlook
import ./calendar { march, the_end }
import ./fees
import ./mail { Delivery }
import ./moves { Client, Step, id_of, moves_for, until }
import ./plan { Bookings }

test "the console opens a week in, with the clients' habits hidden" {
  season = Season(1)
  expect season.office.today == march(22) and season.filed_by_morning.size == 6
  expect season.true_habits() is none
  expect replay(1, until(the_end)).true_habits() is not none
}

test "a move that isn't allowed changes nothing" {
  expect replay(1, [:decide(:remind(999)), :decide(:extend([]))]) == Season(1)
  expect replay(1, List.filled(40, Move.end_day)) == replay(1, until(the_end))
}

test "two seasons that differ only in what's hidden have the same forecast" {
  var real = Season(7), other = Season { ..Season(7), hidden: Season(8).hidden }
  for decision in [
    Decision.remind(id_of("Juniper Bakery")),
    :hire(:assistant),
    :extend([id_of("Ironwood Builders")]),
    :rush(id_of("Maple Row Cafe")),
  ] {
    real.play(:decide(decision))
    other.play(:decide(decision))
    expect outlook.of(real.office, 20) == outlook.of(other.office, 20)
  }

  real.play(:end_day)
  other.play(:end_day)
  expect real.office != other.office
}

test "a forecast that's handed the real future foretells the season exactly" (
  seed: u32,
  chases_daily: Bool,
  bookings: Bookings,
  steps: List<Step>,
  rushed: Client?,
) {
  var moves = ([Step.chase_daily(chases_daily), :rebook(bookings)] + steps).flat_map(moves_for)
  if rushed is some(id) { moves.push(:decide(:rush(id))) }
  (now, ended) = (replay(seed, moves), replay(seed, moves + until(the_end)))
  foretold = forecast.of(now.office, [now.hidden])
  expect foretold.endings[0].filed_by_morning == ended.filed_by_morning[now.office.today..]
  expect foretold.endings[0].net_fees == fees.net_fees(ended.office)
  for id, item in ended.office.caseload.returns {
    filed_on = foretold.prospects[id].filed_on
    for day, count in filed_on {
      expect count == if item.standing == :filed(day) { 1 } else { 0 }
    }

    expect foretold.prospects[id].late() == if item.is_open() { 1 } else { 0 }
  }
}

// The mail that this office would really get today. Only this file's tests can see the future.
pub fn hidden_mail(season: Season, office: Office) -> List<Delivery> {
  season.hidden.mail_for(office)
}
