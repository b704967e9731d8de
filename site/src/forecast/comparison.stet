// Tries each way of booking help, on the same futures as the forecast.
import ../rules/calendar { Day, days_a_week, deadline }
import ../rules/future { Future }
import ../rules/office { Office }
import ../rules/plan { Bookings }
import ../rules/staff
import ./forecast { Runs }

// How the season would go with these bookings in place of the owner's. `wages` is just theirs.
pub data Trial {
  bookings: Bookings,
  wages: Int,
  mean_late: F64,
  mean_fees: F64,
  // This is the sum over all the futures, by which trials are ranked with no rounding.
  total_fees: Int,
}

// `best` is a position in `trials`.
pub data Comparison { trials: List<Trial>, best: Size }

// No more help comes first, and then the rest by their start.
fn options(office: Office) -> List<Bookings> {
  var found: List<Bookings> = [Bookings {}]
  for day in 0..=deadline {
    is_monday = day % days_a_week == 0
    if not is_monday and day != office.today + staff.days_to_start { continue }
    start = Day(day)
    (can_prepare, can_assist) =
      (office.can_book(:preparer, start), office.can_book(:assistant, start))
    if can_prepare { found.push(Bookings { preparer: start }) }
    if can_assist { found.push(Bookings { assistant: start }) }
    if can_prepare and can_assist { found.push(Bookings { preparer: start, assistant: start }) }
  }

  found
}

fn try_out(bookings: Bookings, office: Office, futures: [Future]) -> Trial {
  var booked = copy office

  // An option is only refused if it's what the owner has booked already.
  _ = booked.decide(:replan(:rebook(bookings)))
  made = forecast.of(booked, futures)
  Trial {
    bookings,
    wages: bookings.hires().sum(hire => hire.wages()),
    mean_late: made.mean_late(),
    mean_fees: made.mean_fees(),
    total_fees: made.endings.sum(ending => ending.net_fees),
  }
}

fn best_of(trials: [Trial]) -> Size {
  require not trials.is_empty()

  var best: Size = 0
  for at, trial in trials {
    leader = trials[best]
    if (trial.total_fees, -trial.wages) > (leader.total_fees, -leader.wages) { best = at }
  }

  best
}

pub fn of(office: Office, runs: Runs) -> Comparison uses nothing {
  futures = forecast.imagine_futures(office, runs)
  trials = options(office).map(bookings => try_out(bookings, office, futures))
  Comparison { best: best_of(trials), trials }
}
