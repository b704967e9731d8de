// Carries out the owner's plan, in the live season and in every imagined one. It sees only an
// Office, and acts only by the decisions that the owner could have made by hand.
import ./caseload { Caseload }
import ./office { Decision, Office }
import ./staff { Help }
import ./tax_return { ReturnId }

// A return's own preparation and review, and the review of each open one that rests on it.
pub fn hours_held_up(caseload: Caseload, source: ReturnId) -> Int {
  var hours: Int = caseload.returns[source].prep_hours + caseload.returns[source].review_hours

  // Forecasts ask this millions of times, and mostly of people, for whom nothing waits.
  if not caseload.returns[source].is_business() { return hours }
  for id, is_marked in caseload.downstream(source) {
    item = caseload.returns[id]
    if is_marked and id != source and item.is_open() { hours += item.review_hours }
  }

  hours
}

// Of the clients who may be reminded, the one who holds up the most hours. Ties go by name.
fn next_to_chase(office: Office) -> ReturnId? {
  returns = office.caseload.returns
  var first: ReturnId? = none, most_hours = 0
  for id, item in returns {
    if not office.needs_reminder(id) { continue }
    hours = hours_held_up(office.caseload, id)
    is_ahead = match first {
      some(best) =>
        hours > most_hours or (hours == most_hours and item.client < returns[best].client)
      none => true
    }

    if is_ahead { (first, most_hours) = (id, hours) }
  }

  first
}

// Does what the plan calls for as today ends, and gives the decisions that it made.
pub fn carry_out(edit office: Office) -> List<Decision> {
  var made = List<Decision>()
  while office.plan.chases_daily and office.reminders_left() > 0 {
    id = next_to_chase(office) else break
    if not office.decide(:remind(id)) { break }
    made.push(:remind(id))
  }

  for help in Help.all {
    if office.is_hire_due(help) and office.decide(:hire(help)) { made.push(:hire(help)) }
  }

  made
}

// The clients whom the plan will remind, if today ends as things stand.
pub fn will_remind(office: Office) -> List<ReturnId> {
  var evening = copy office
  carry_out(edit evening).filter_map(made => if made is :remind(id) { some(id) } else { none })
}
