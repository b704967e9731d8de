// Carries out the owner's plan, in the live season and in every imagined one. It sees only an
// Office, and acts only by the decisions that the owner could have made by hand.
import ./caseload { Caseload, rests_on }
import ./office { Decision, Office }
import ./staff { Help }
import ./tax_return { ReturnId }

proof fn only_businesses_hold_up(caseload: Caseload, id: Int, source: Int) {
  claim if id != source and rests_on(caseload.returns, id, source) {
    source >= 0 and caseload.returns[source].is_business()
  }

  decreases max(id, 0)

  if 0 <= id < caseload.returns.size {
    prove every need in caseload.returns[id].needs {
      if rests_on(caseload.returns, need, source) {
        source >= 0 and caseload.returns[source].is_business()
      }
    } by {
      only_businesses_hold_up(caseload, need, source)
    }
  }
}

// A return's own preparation and review, and the review of each open one that rests on it.
pub fn hours_held_up(caseload: Caseload, source: ReturnId) -> Int {
  spec items = caseload.returns
  claim result
    == items[source].prep_hours + items[source].review_hours + range_list(0, items.size).sum(id => {
      is_waiting = id != source and items[id].standing is :open and rests_on(items, id, source)
      if is_waiting { items[id].review_hours } else { 0 }
    })

  var hours: Int = caseload.returns[source].prep_hours + caseload.returns[source].review_hours

  prove every id in 0..items.size {
    if id != source and rests_on(items, id, source) { items[source].is_business() }
  } by {
    only_businesses_hold_up(caseload, id, source)
  }

  // Forecasts ask this millions of times, and mostly of people, for whom nothing waits.
  if not caseload.returns[source].is_business() { return hours }
  for id, is_marked in caseload.downstream(source) {
    item = caseload.returns[id]
    if is_marked and id != source and item.is_open() { hours += item.review_hours }
  }

  hours
}

spec fn goes_before(caseload: Caseload, one: ReturnId, other: ReturnId) -> Bool {
  lead = hours_held_up(caseload, one) - hours_held_up(caseload, other)
  lead > 0 or (lead == 0 and caseload.returns[one].client < caseload.returns[other].client)
}

// Of the clients who may be reminded, the one who holds up the most hours. Ties go by name.
fn next_to_chase(office: Office) -> ReturnId? {
  claim (result is none) == every id, _ in office.caseload.returns { not office.needs_reminder(id) }
  claim if result is some(chosen) {
    office.needs_reminder(chosen) and every id, _ in office.caseload.returns {
      if office.needs_reminder(id) { not goes_before(office.caseload, id, chosen) }
    }
  }

  returns = office.caseload.returns
  var first: ReturnId? = none, most_hours = 0
  for id, item in returns {
    invariant if first is some(best) {
      best < id
        and office.needs_reminder(best)
        and most_hours == hours_held_up(office.caseload, best)
    }

    invariant every earlier in 0..id {
      if office.needs_reminder(earlier) {
        first is some(best) and not goes_before(office.caseload, earlier, best)
      }
    }

    if not office.needs_reminder(id) { continue }
    hours = hours_held_up(office.caseload, id)
    is_ahead = match first {
      some(best) =>
        hours > most_hours or (hours == most_hours and item.client < returns[best].client)
      none => true
    }

    if is_ahead { (first, most_hours) = (id, hours) }
  }

  first
}

spec fn sent_today(office: Office) -> Int { office.reminders.count(days => days.has(office.today)) }

spec fn is_hired_as_booked(help: Help, before: Office, after: Office) -> Bool {
  after.plan.bookings.start_of(help) is none and any hire in after.hires {
    hire.help == help and before.plan.bookings.start_of(help) == hire.starts_on
  }
}

spec fn is_left_alone(help: Help, before: Office, after: Office) -> Bool {
  after.plan.bookings.start_of(help) == before.plan.bookings.start_of(help)
    and after.hire_of(help) == before.hire_of(help)
}

// Does what the plan calls for as today ends, and gives the decisions that it made.
pub fn carry_out(edit office: Office) -> List<Decision> {
  spec before = old office

  // The plan never extends a return, or does anything else to one, and it leaves the rush alone.
  claim office.today == before.today and office.caseload == before.caseload
  claim office.rushed == before.rushed

  // It only reminds a client whom the owner could have, and never goes past two in a day.
  claim every id, days in before.reminders {
    office.reminders[id] == days
      or (before.plan.chases_daily
        and before.allows(:remind(id))
        and office.reminders[id] == days + [before.today])
  }

  claim sent_today(office) <= max(sent_today(before), 2)

  // It leaves no reminder that could be sent, and passes nobody over.
  claim if before.plan.chases_daily {
    every id, _ in office.reminders { not office.allows(:remind(id)) }
  }

  claim every chosen, days in before.reminders {
    every other, _ in before.reminders {
      if office.reminders[chosen] != days and office.needs_reminder(other) {
        not goes_before(before.caseload, other, chosen)
      }
    }
  }

  // It hires just those who are booked to start in two working days, and keeps the rest of the
  // plan.
  claim office.plan.chases_daily == before.plan.chases_daily
  claim every help: Help {
    if before.plan.bookings.start_of(help) is some(start) and start == before.today + 2 {
      is_hired_as_booked(help, before, office)
    } else {
      is_left_alone(help, before, office)
    }
  }

  var made = List<Decision>()
  while office.plan.chases_daily and office.reminders_left() > 0 {
    invariant sent_today(before) <= sent_today(office) <= max(sent_today(before), 2)
    invariant every id, days in before.reminders {
      office.reminders[id] == days
        or (before.plan.chases_daily
          and before.allows(:remind(id))
          and office.reminders[id] == days + [before.today])
    }

    invariant office.hires == before.hires and office.plan == before.plan

    id = next_to_chase(office) else break
    if not office.decide(:remind(id)) { break }
    made.push(:remind(id))
  }

  spec chased = office
  for done, help in Help.all {
    invariant office.reminders == chased.reminders
    invariant every other: Help {
      if Int(other) < done and before.is_hire_due(other) {
        is_hired_as_booked(other, before, office)
      } else {
        is_left_alone(other, before, office)
      }
    }

    if office.is_hire_due(help) and office.decide(:hire(help)) { made.push(:hire(help)) }
  }

  made
}

// The clients whom the plan will remind, if today ends as things stand.
pub fn will_remind(office: Office) -> List<ReturnId> {
  var evening = copy office
  carry_out(edit evening).filter_map(made => if made is :remind(id) { some(id) } else { none })
}
