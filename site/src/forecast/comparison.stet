// Tries each way of booking help, on the same futures as the forecast.
import ../rules/calendar { Day, days_a_week, deadline }
import ../rules/future { Future }
import ../rules/office { Office }
import ../rules/plan { Bookings }
import ../rules/staff { Help }
import ./forecast { Runs }

// How the season would go with these bookings in place of the owner's. `wages` is just theirs.
pub data Trial {
  bookings: Bookings,
  wages: Int,
  mean_late: F64,
  mean_fees: F64,
  // This is the sum over all the futures, by which trials are ranked with no rounding.
  total_fees: Int,
}

// `best` is a position in `trials`. If the owner's own bookings aren't an option, they come first.
pub data Comparison { trials: List<Trial>, best: Size, starts_with_own: Bool }

spec fn can_all_be_booked(bookings: Bookings, office: Office) -> Bool {
  every help: Help {
    if bookings.start_of(help) is some(start) { office.can_book(help, start) }
  }
}

// No more help comes first, and then the rest by their start.
fn options(office: Office) -> List<Bookings> {
  claim result.first() == Bookings {}
  claim every bookings in result { can_all_be_booked(bookings, office) }

  var found: List<Bookings> = [Bookings {}]
  for day in 0..=deadline {
    is_monday = day % days_a_week == 0
    if not is_monday and day != office.today + staff.days_to_start { continue }
    start = Day(day)
    (can_prepare, can_assist) =
      (office.can_book(:preparer, start), office.can_book(:assistant, start))
    if can_prepare { found.push(Bookings { preparer: start }) }
    if can_assist { found.push(Bookings { assistant: start }) }
    if can_prepare and can_assist { found.push(Bookings { preparer: start, assistant: start }) }
  }

  found
}

// The office as it would be if the owner booked this option.
fn rebooked(office: Office, bookings: Bookings) -> Office {
  claim result.today == office.today and result.caseload == office.caseload
  claim result.reminders == office.reminders and result.hires == office.hires
  claim result.plan.chases_daily == office.plan.chases_daily and result.rushed == office.rushed
  claim if can_all_be_booked(bookings, office) { result.plan.bookings == bookings }

  var booked = copy office

  // An option is only refused if it's what the owner has booked already.
  _ = booked.decide(:replan(:rebook(bookings)))
  booked
}

fn try_out(bookings: Bookings, office: Office, futures: [Future]) -> Trial {
  made = forecast.of(rebooked(office, bookings), futures)
  Trial {
    bookings,
    wages: bookings.hires().sum(hire => hire.wages()),
    mean_late: made.mean_late(),
    mean_fees: made.mean_fees(),
    total_fees: made.endings.sum(ending => ending.net_fees),
  }
}

spec fn is_best(trials: [Trial], at: Int) -> Bool {
  0 <= at < trials.size and every other in trials {
    other.total_fees < trials[at].total_fees
      or (other.total_fees == trials[at].total_fees and other.wages >= trials[at].wages)
  }
}

fn best_of(trials: [Trial]) -> Size {
  require not trials.is_empty()
  claim is_best(trials, result)

  var best: Size = 0
  for at, trial in trials {
    leader = trials[best]
    if (trial.total_fees, -trial.wages) > (leader.total_fees, -leader.wages) { best = at }
  }

  best
}

pub fn of(office: Office, runs: Runs) -> Comparison uses nothing {
  claim is_best(result.trials, result.best)

  // Whoever follows the best is never likely to earn less than by leaving their bookings alone.
  spec as_booked = forecast.of(office, forecast.imagine_futures(office, runs))
  claim result.trials[result.best].total_fees >= as_booked.endings.sum(ending => ending.net_fees)

  futures = forecast.imagine_futures(office, runs)
  var tried = options(office)
  starts_with_own = not tried.has(office.plan.bookings)
  if starts_with_own { tried.insert(0, office.plan.bookings) }
  trials = tried.map(bookings => try_out(bookings, office, futures))
  Comparison { best: best_of(trials), trials, starts_with_own }
}
