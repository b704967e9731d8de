// Tries each way of booking help, on the same futures as the forecast.
import ../rules/calendar { Day, days_a_week, deadline }
import ../rules/future { Future }
import ../rules/office { Office }
import ../rules/plan { Bookings }
import ../rules/staff { Help }
import ./forecast { Runs }

// What the owner could do about help. The first three are the options, which replace any bookings.
// `keep` stands for the owner's own bookings, and is only tried if no option is the same.
pub type Choice = no_more_help | one(help: Help, start: Day) | both(start: Day) | keep(Bookings)

fn Choice.bookings(self) -> Bookings {
  match self {
    :no_more_help => Bookings {}
    :one(help, start) => Bookings {}.with_start(help, start)
    :both(start) => Bookings { preparer: start, assistant: start }
    :keep(bookings) => bookings
  }
}

// How the season would go with this choice. `wages` is just those of its bookings.
pub data Trial {
  choice: Choice,
  bookings: Bookings,
  wages: Int,
  mean_late: F64,
  mean_fees: F64,
  // This is the sum over all the futures, by which trials are ranked with no rounding.
  total_fees: Int,
}

// `best` and `current` are positions in `trials`. The current one has what the owner has booked.
pub data Comparison { trials: List<Trial>, best: Size, current: Size }

spec fn can_all_be_booked(bookings: Bookings, office: Office) -> Bool {
  every help: Help {
    if bookings.start_of(help) is some(start) { office.can_book(help, start) }
  }
}

// No more help comes first, and then the rest by their start.
fn options(office: Office) -> List<Choice> {
  claim result.first() is some(first) and first.bookings() == Bookings {}
  claim every option in result { can_all_be_booked(option.bookings(), office) }

  var found: List<Choice> = [:no_more_help]
  for day in 0..=deadline {
    is_monday = day % days_a_week == 0
    if not is_monday and day != office.today + staff.days_to_start { continue }
    start = Day(day)
    (can_prepare, can_assist) =
      (office.can_book(:preparer, start), office.can_book(:assistant, start))
    if can_prepare { found.push(:one(:preparer, start)) }
    if can_assist { found.push(:one(:assistant, start)) }
    if can_prepare and can_assist { found.push(:both(start)) }
  }

  found
}

// The office as it would be if the owner booked this option.
fn rebooked(office: Office, bookings: Bookings) -> Office {
  claim result.today == office.today and result.caseload == office.caseload
  claim result.reminders == office.reminders and result.hires == office.hires
  claim result.plan.chases_daily == office.plan.chases_daily and result.rushed == office.rushed
  claim if can_all_be_booked(bookings, office) { result.plan.bookings == bookings }

  var booked = copy office

  // An option is only refused if it's what the owner has booked already.
  _ = booked.decide(:replan(:rebook(bookings)))
  booked
}

fn try_out(choice: Choice, office: Office, futures: [Future]) -> Trial {
  bookings = choice.bookings()
  made = forecast.of(rebooked(office, bookings), futures)
  Trial {
    choice,
    bookings,
    wages: bookings.hires().sum(hire => hire.wages()),
    mean_late: made.mean_late(),
    mean_fees: made.mean_fees(),
    total_fees: made.endings.sum(ending => ending.net_fees),
  }
}

spec fn is_best(trials: [Trial], at: Int) -> Bool {
  0 <= at < trials.size and every other in trials {
    other.total_fees < trials[at].total_fees
      or (other.total_fees == trials[at].total_fees and other.wages >= trials[at].wages)
  }
}

fn best_of(trials: [Trial]) -> Size {
  require not trials.is_empty()
  claim is_best(trials, result)

  var best: Size = 0
  for at, trial in trials {
    leader = trials[best]
    if (trial.total_fees, -trial.wages) > (leader.total_fees, -leader.wages) { best = at }
  }

  best
}

pub fn of(office: Office, runs: Runs) -> Comparison uses nothing {
  claim is_best(result.trials, result.best)

  // Whoever follows the best is never likely to earn less than by leaving their bookings alone.
  spec as_booked = forecast.of(office, forecast.imagine_futures(office, runs))
  claim result.trials[result.best].total_fees >= as_booked.endings.sum(ending => ending.net_fees)

  futures = forecast.imagine_futures(office, runs)
  var choices = options(office)
  current = choices.find_where(option => option.bookings() == office.plan.bookings)
  if current is none { choices.insert(0, :keep(office.plan.bookings)) }
  trials = choices.map(choice => try_out(choice, office, futures))
  Comparison { best: best_of(trials), trials, current: current else 0 }
}
