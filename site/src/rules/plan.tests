import ./calendar { april, march, the_end }
import ./fees
import ./moves { Step, moves_for, until }
import ./office { Office }
import ./samples { small_firm, small_office_on, wait_until }
import ./season { replay }

fn bookable(office: Office) -> List<Day> {
  days = List.filled_by(31, day => Day(day))
  days.filter(day => office.allows(:replan(:book(:assistant, day))))
}

test "help can be booked from two working days ahead through April 23, unless it's hired" {
  var office = small_office_on(march(22))
  expect bookable(office) == List.filled_by(23, at => Day(march(24) + at))
  var staffed = copy office
  expect staffed.decide(:hire(:assistant)) and bookable(staffed).is_empty()
  wait_until(edit office, april(21))
  expect bookable(office) == [april(23)]
  office.work_day([])
  expect bookable(office).is_empty()
}

test "a change of plan that would change nothing isn't a decision" {
  var office = Office(small_firm())
  for change in [PlanChange.chase_daily(true), :book(:preparer, 9), :cancel(:preparer)] {
    expect office.decide(:replan(change)) and not office.decide(:replan(change))
  }
}

test "a set of bookings is refused whole if one of them is too soon" {
  var office = Office(small_firm())
  expect not office.decide(:replan(:rebook(Bookings { preparer: 2, assistant: 1 })))
  expect office == Office(small_firm())
}

// Season 22's wages and net fees, if the owner does this and then only ends days.
fn takings_after(steps: List<Step>) -> (Int, Int) {
  ended = replay(22, steps.flat_map(moves_for) + until(the_end)).office
  (ended.hires.sum(hire => hire.wages()), fees.net_fees(ended))
}

test "a booking for April 5 can be cancelled or moved for free on April 1, but not on April 2" {
  until_april_1 = [Step.book(:assistant, april(5))] + List.filled(april(1) - march(22), Step.wait)
  expect takings_after(until_april_1 + [Step.cancel(:assistant)]) == (0, 39_300)
  expect takings_after(until_april_1 + [Step.book(:assistant, april(23))]).0 == 120
  for too_late in [Step.cancel(:assistant), :book(:assistant, april(23))] {
    expect takings_after(until_april_1 + [Step.wait, too_late]) == (1800, 37_500)
  }
}

test "hiring by hand drops that helper's booking, and no other" {
  expect takings_after([:book(:assistant, april(12)), :hire_assistant]).0 == 2760
  expect takings_after([:book(:preparer, april(12)), :hire_assistant]).0 == 2760 + 900
}
