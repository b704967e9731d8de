import ../forecast/forecast
import ../forecast/outlook
import ./fees
import ./tax_return { ReturnId }

type Client = Int where 0 <= it < 48
type Step = remind(Client) | extend(Client) | hire_preparer | hire_assistant | wait | wait_a_week

fn moves_for(step: Step) -> List<Move> {
  match step {
    :remind(id) => [:decide(:remind(id))]
    :extend(id) => [:decide(:extend([id]))]
    :hire_preparer => [:decide(:hire(:preparer))]
    :hire_assistant => [:decide(:hire(:assistant))]
    :wait => [:end_day]
    :wait_a_week => List.filled(5, Move.end_day)
  }
}

// This reads only the journal, and so checks the rules without trusting the caseload's own record.
// It gives the returns that stand filed at the end.
fn audit(season: Season) -> Set<ReturnId> {
  returns = season.office.caseload.returns
  var arrivals = List.filled(returns.size, 0), filed = Set<ReturnId>()
  for day in 0..season.office.today {
    for entry in season.journal.filter(entry => entry.day == day) {
      match entry.event {
        :arrived(id, _) => arrivals[id] += 1
        :corrected(id, _, _) => unfile(edit filed, id, season)
        :filed(id) => {
          expect arrivals[id] == returns[id].documents.size and not filed.has(id)
          expect returns[id].needs.all(need => filed.has(need))
          _ = filed.add(id)
        }
        else => {}
      }
    }

    expect season.filed_by_morning[day + 1] == filed.size
  }

  filed
}

fn unfile(edit filed: Set<ReturnId>, source: ReturnId, season: Season) {
  _ = filed.swap_remove(source)
  for id, item in season.office.caseload.returns {
    if item.needs.has(source) { unfile(edit filed, id, season) }
  }
}

test "whatever the owner does, the journal shows that the rules were kept" (
  seed: u32,
  steps: List<Step>,
) {
  season = replay(seed, steps.flat_map(moves_for) + List.filled(25, Move.end_day))
  expect season.office.is_closed()
  filed = audit(season)
  for id, item in season.office.caseload.returns { expect item.is_filed() == filed.has(id) }
}

test "the console opens a week in, with the clients' habits hidden" {
  season = Season(1)
  expect season.office.today == 5 and season.filed_by_morning.size == 6
  expect season.true_habits() is none
  expect replay(1, List.filled(25, Move.end_day)).true_habits() is not none
}

test "a move that isn't allowed changes nothing" {
  expect replay(1, [:decide(:remind(999)), :decide(:extend([]))]) == Season(1)
  expect replay(1, List.filled(40, Move.end_day)) == replay(1, List.filled(25, Move.end_day))
}

test "the journal names the owners who were extended with a business" {
  season = replay(1, [:decide(:extend([1]))])
  expect season.journal.last()?.event == :extended([1, 10, 11, 12])
}

test "two seasons that differ only in what's hidden have the same forecast" {
  var real = Season(7), other = Season { ..Season(7), hidden: Season(8).hidden }
  for decision in [Decision.remind(0), :hire(:assistant), :extend([1])] {
    real.play(:decide(decision))
    other.play(:decide(decision))
    expect outlook.of(real.office, 20) == outlook.of(other.office, 20)
  }

  real.play(:end_day)
  other.play(:end_day)
  expect real.office != other.office
}

test "a forecast that's handed the real future foretells the season exactly" (
  seed: u32,
  steps: List<Step>,
) {
  moves = steps.flat_map(moves_for)
  (now, ended) = (replay(seed, moves), replay(seed, moves + List.filled(25, Move.end_day)))
  foretold = forecast.of(now.office, [now.hidden])
  expect foretold.endings[0].filed_by_morning == ended.filed_by_morning[now.office.today..]
  expect foretold.endings[0].net_fees == fees.net_fees(ended.office)
  for id, item in ended.office.caseload.returns {
    filed_on = foretold.prospects[id].filed_on
    for day, count in filed_on {
      expect count == if item.standing == :filed(day) { 1 } else { 0 }
    }

    expect foretold.prospects[id].late() == if item.is_open() { 1 } else { 0 }
  }
}
