// How much work a reminder would unblock.
import ../rules/calendar { days_a_week, season_length }
import ../rules/future { Future }
import ../rules/office { Office }
import ../rules/tax_return { ReturnId }

// Whether all of a return's documents would be in within a week, or by the deadline if that's
// sooner.
fn completes_this_week(office: Office, id: ReturnId, imagined: Future) -> Bool {
  end = min(office.today + days_a_week, season_length)
  for document, state in office.caseload.returns[id].documents {
    var has_come = state.received_on is not none
    for day in office.today..end {
      has_come = has_come or imagined.sends(id, document, day, office.is_reminded(id, day))
    }

    if not has_come { return false }
  }

  true
}

// The hours of work that no missing document would stand in the way of, given which returns have
// all of theirs. Preparing a return takes only its own, but reviewing it takes its businesses' too.
fn workable_hours(office: Office, is_complete: [Bool]) -> Int {
  var is_clear = List<Bool>(), hours = 0
  for id, item in office.caseload.returns {
    is_clear.push(is_complete[id] and item.needs.all(need => is_clear[need]))
    if not item.is_open() { continue }
    if is_complete[id] { hours += item.prep_hours - item.prepared }
    if is_clear[id] { hours += item.review_hours - item.reviewed }
  }

  hours
}

// For each of these clients, the hours that a reminder today would unblock within a week, on
// average. Work doesn't count in a future where the documents would have come that week anyway.
pub fn hours_unblocked(office: Office, clients: [ReturnId], futures: [Future]) -> List<F64> {
  reminded = clients.map(id => office.supposing_reminder(id))
  var totals = List.filled(clients.size, 0)
  for imagined in futures {
    var is_complete =
      List.filled_by(office.caseload.returns.size, id => completes_this_week(office, id, imagined))
    anyway = workable_hours(office, is_complete)
    for at, id in clients {
      if is_complete[id] or not completes_this_week(reminded[at], id, imagined) { continue }
      is_complete[id] = true
      totals[at] += workable_hours(office, is_complete) - anyway
      is_complete[id] = false
    }
  }

  totals.map(total => F64(total) / F64(futures.size))
}
