// Who does the work, and in what order.
import json { Json }
import ./calendar { Day, season_length }
import ./caseload { Caseload }
import ./tax_return { Hours, ReturnId, TaxReturn }

pub const own_prep_hours = 10
pub const own_review_hours = 5
pub const days_to_start = 2

// Nobody can be hired to review. An assistant only takes other chores off the one reviewer.
pub table Help | title: Str         | prep_hours: Hours | review_hours: Hours | daily_wage: Int {
  preparer     | "Temp preparer"    | 6                 | 0                   | 90
  assistant    | "Office assistant" | 0                 | 2                   | 120
}

pub Help is Json

pub data Hire { help: Help, starts_on: Day }

// Help is paid for each day from their first until the deadline.
pub fn Hire.wages(self) -> Int { @help.daily_wage * (season_length - @starts_on) }

pub fn prep_hours(hires: [Hire], day: Day) -> Hours {
  own_prep_hours + hires.sum(hire => if hire.starts_on <= day { hire.help.prep_hours } else { 0 })
}

pub fn review_hours(hires: [Hire], day: Day) -> Hours {
  own_review_hours
    + hires.sum(hire => if hire.starts_on <= day { hire.help.review_hours } else { 0 })
}

// Businesses go first, since others wait for them. After that it's whoever's papers were in first.
pub fn place_in_line(item: TaxReturn) -> Int {
  var complete_on = 0
  for document in item.documents {
    complete_on = max(complete_on, document.received_on else season_length)
  }

  if item.is_business() { complete_on } else { season_length + 1 + complete_on }
}

fn next_in_line(caseload: Caseload, is_ready: fn(ReturnId) -> Bool) -> ReturnId? {
  var first: ReturnId? = none, first_place = Int.max_value()
  for id, item in caseload.returns {
    if not is_ready(id) { continue }
    place = place_in_line(item)
    if place < first_place { (first, first_place) = (id, place) }
  }

  first
}

pub fn prepare_for(edit caseload: Caseload, hours: Hours) {
  var left = hours
  while left > 0 {
    id = next_in_line(caseload, id => caseload.can_prepare(id)) else return
    left -= caseload.prepare(id, left)
  }
}

// The line is looked at afresh after each return, since filing a business lets its owners join it.
pub fn review_for(edit caseload: Caseload, hours: Hours, today: Day) {
  // However many returns are waiting, they share the one reviewer's hours.
  claim caseload.returns.sum(item => item.reviewed)
    <= (old caseload).returns.sum(item => item.reviewed) + hours

  var left = hours
  while left > 0 {
    id = next_in_line(caseload, id => caseload.can_review(id)) else return
    left -= caseload.review(id, left, today)
  }
}
