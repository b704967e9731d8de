// Who does the work, and in what order.
import json { Json }
import ./calendar { Day, season_length }
import ./caseload { Caseload, rests_on }
import ./tax_return { Hours, ReturnId, TaxReturn }

pub const own_prep_hours = 10
pub const own_review_hours = 5
pub const days_to_start = 2

// Nobody can be hired to review. An assistant only takes other chores off the one reviewer.
pub table Help | title: Str         | prep_hours: Hours | review_hours: Hours | daily_wage: Int {
  preparer     | "Temp preparer"    | 6                 | 0                   | 90
  assistant    | "Office assistant" | 0                 | 2                   | 120
}

pub Help is Json

pub data Hire { help: Help, starts_on: Day }

// Help is paid for each day from their first until the deadline.
pub fn Hire.wages(self) -> Int { @help.daily_wage * (season_length - @starts_on) }

spec fn at_work(hires: [Hire], help: Help, day: Day) -> Int {
  hires.count(hire => hire.help == help and hire.starts_on <= day)
}

pub fn prep_hours(hires: [Hire], day: Day) -> Hours {
  claim result == 10 + 6 * at_work(hires, :preparer, day)

  own_prep_hours + hires.sum(hire => if hire.starts_on <= day { hire.help.prep_hours } else { 0 })
}

pub fn review_hours(hires: [Hire], day: Day) -> Hours {
  claim result == 5 + 2 * at_work(hires, :assistant, day)

  own_review_hours
    + hires.sum(hire => if hire.starts_on <= day { hire.help.review_hours } else { 0 })
}

// Businesses go first, since others wait for them. After that it's whoever's papers were in first.
pub fn place_in_line(item: TaxReturn) -> Int {
  spec first_place = if item.kind == :personal { season_length + 1 } else { 0 }
  claim first_place <= result <= first_place + season_length
  claim every document in item.documents {
    result >= first_place + (document.received_on else season_length)
  }

  claim result == first_place or any document in item.documents {
    result == first_place + (document.received_on else season_length)
  }

  var complete_on = 0
  for document in item.documents {
    complete_on = max(complete_on, document.received_on else season_length)
  }

  if item.is_business() { complete_on } else { season_length + 1 + complete_on }
}

// Urgency outranks a place in line. The rushed return has 1. It can't be reviewed until its
// businesses are filed, so they have 2, theirs have 3, and so on. Every other return has 0.
pub fn urgency(caseload: Caseload, rushed: ReturnId?, id: ReturnId) -> Int {
  require id < caseload.returns.size
  claim result >= 0 and (result == 1) == (rushed == id)
  claim (result > 0) == (rushed is some(top) and rests_on(caseload.returns, top, id))
  decreases rushed else 0

  top = rushed else return 0
  if id == top { return 1 }
  most = caseload.returns[top].needs.map(need => urgency(caseload, need, id)).max() else 0
  if most > 0 { most + 1 } else { 0 }
}

// The businesses that go first along with a rushed return. They're the ones that are more urgent
// than it is, and are still open.
pub fn taken_along(caseload: Caseload, rushed: ReturnId) -> List<ReturnId> {
  own = urgency(caseload, rushed, rushed)
  caseload.ids_where(id => urgency(caseload, rushed, id) > own and caseload.returns[id].is_open())
}

// A rush never takes the staff off a business for the sake of a return that has to wait for it.
pub proof fn businesses_stay_ahead(
  caseload: Caseload,
  rushed: ReturnId,
  id: ReturnId,
  need: ReturnId,
) {
  require rests_on(caseload.returns, rushed, id) and caseload.returns[id].needs.has(need)
  claim if urgency(caseload, rushed, id) returns own {
    if urgency(caseload, rushed, need) returns ahead { ahead > own }
  }

  decreases rushed

  if id != rushed {
    prove every between in caseload.returns[rushed].needs {
      if urgency(caseload, between, id) returns own {
        if urgency(caseload, between, need) returns ahead { own == 0 or ahead > own }
      }
    } by {
      if rests_on(caseload.returns, between, id) {
        businesses_stay_ahead(caseload, between, id, need)
      }
    }
  }
}

spec fn goes_before(caseload: Caseload, rushed: ReturnId?, one: ReturnId, other: ReturnId) -> Bool {
  lead = urgency(caseload, rushed, one) - urgency(caseload, rushed, other)
  lead > 0
    or (lead == 0 and place_in_line(caseload.returns[one]) < place_in_line(caseload.returns[other]))
}

fn next_in_line(
  caseload: Caseload,
  rushed: ReturnId?,
  is_ready: fn(ReturnId) -> Bool,
) -> ReturnId? {
  claim (result is none) == every id in 0..caseload.returns.size { not is_ready(id) }
  claim if result is some(first) {
    first < caseload.returns.size and is_ready(first) and every id, _ in caseload.returns {
      if is_ready(id) { not goes_before(caseload, rushed, id, first) }
    }
  }

  var first: ReturnId? = none, first_urgency = 0, first_place = Int.max_value()
  for id, item in caseload.returns {
    invariant match first {
      some(best) => best < id
        and is_ready(best)
        and first_urgency == urgency(caseload, rushed, best)
        and first_place == place_in_line(caseload.returns[best])
      none => first_urgency == 0 and first_place == Int.max_value()
    }

    invariant every earlier in 0..id {
      if is_ready(earlier) {
        first is some(best) and not goes_before(caseload, rushed, earlier, best)
      }
    }

    if not is_ready(id) { continue }
    (urgent, place) = (urgency(caseload, rushed, id), place_in_line(item))
    if urgent > first_urgency or (urgent == first_urgency and place < first_place) {
      (first, first_urgency, first_place) = (id, urgent, place)
    }
  }

  first
}

pub spec fn hours_prepared(caseload: Caseload) -> Int {
  caseload.returns.sum(item => item.prepared)
}

pub spec fn hours_reviewed(caseload: Caseload) -> Int {
  caseload.returns.sum(item => item.reviewed)
}

pub fn prepare_for(edit caseload: Caseload, rushed: ReturnId?, hours: Hours) {
  // The preparers use all of their hours and no more, unless they run out of work.
  spec most = hours_prepared(old caseload) + hours
  claim hours_prepared(caseload) <= most
  claim hours_prepared(caseload) == most
    or every id in 0..caseload.returns.size { not caseload.can_prepare(id) }

  // No return that's ready is passed over for one that's further back in line.
  claim before Caseload.prepare(current, chosen, _) {
    chosen < current.returns.size and every id, _ in current.returns {
      if current.can_prepare(id) { not goes_before(current, rushed, id, chosen) }
    }
  }

  // They only add to the preparation of open returns.
  claim caseload.returns.size == old caseload.returns.size
  claim every id, was in old caseload.returns {
    now = caseload.returns[id]
    now == TaxReturn { ..was, prepared: now.prepared }
      and now.prepared >= was.prepared
      and (was.is_open() or now == was)
  }

  claim terminates

  var left = hours
  while left > 0 {
    invariant hours_prepared(caseload) + left == most

    id = next_in_line(caseload, rushed, id => caseload.can_prepare(id)) else return
    left -= caseload.prepare(id, left)
  }
}

// The line is looked at afresh after each return, since filing a business lets its owners join it.
pub fn review_for(edit caseload: Caseload, rushed: ReturnId?, hours: Hours, today: Day) {
  // However many returns are waiting, they share the one reviewer's hours.
  spec most = hours_reviewed(old caseload) + hours
  claim hours_reviewed(caseload) <= most

  // The reviewer is never idle while a return is ready.
  claim hours_reviewed(caseload) == most
    or every id in 0..caseload.returns.size { not caseload.can_review(id) }

  // No return that's ready is passed over for one that's further back in line.
  claim before Caseload.review(current, chosen, _, _) {
    chosen < current.returns.size and every id, _ in current.returns {
      if current.can_review(id) { not goes_before(current, rushed, id, chosen) }
    }
  }

  // The reviewer only adds to the reviews of open returns, and files them with today's date.
  claim caseload.returns.size == old caseload.returns.size
  claim every id, was in old caseload.returns {
    now = caseload.returns[id]
    now == TaxReturn { ..was, reviewed: now.reviewed, standing: now.standing }
      and now.reviewed >= was.reviewed
      and (if was.is_open() { now.is_open() or now.standing == :filed(today) } else { now == was })
  }

  claim terminates

  var left = hours
  while left > 0 {
    invariant hours_reviewed(caseload) + left == most
    decreases (left, caseload.returns.count(item => item.is_open()))

    id = next_in_line(caseload, rushed, id => caseload.can_review(id)) else return
    left -= caseload.review(id, left, today)
  }
}
