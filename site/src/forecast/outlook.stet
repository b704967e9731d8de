// A forecast, with advice on what to do about it. Each choice is tried on the same futures as the
// forecast, so a difference comes from the choice and not from luck.
import ../rules/future { Future }
import ../rules/office { Office }
import ../rules/staff { Help }
import ../rules/tax_return { ReturnId }
import ./forecast { Forecast, Runs }
import ./spread
import ./unblocking

const reminders_named = 4

// A gain is how many more returns a choice gets filed on time, on average.
pub data ReminderAdvice { id: ReturnId, hours_unblocked: F64, gain: F64 }
pub data HiringAdvice { help: Help, gain: F64 }

pub data Outlook {
  forecast: Forecast,
  reminders: List<ReminderAdvice>,
  hiring: List<HiringAdvice>,
  // If there's a plan, this is the median number that would be late without it.
  late_without_plan: Int?,
}

// What some decisions have added, on average, to the late returns and to the net fees.
pub data Effect { late: F64, dollars: F64 }

pub fn of(office: Office, runs: Runs) -> Outlook uses nothing {
  // The forecast that's shown is of the office as it stands, and not of a choice that was tried.
  claim result.forecast == forecast.of(office, forecast.imagine_futures(office, runs))
  claim (result.late_without_plan is none) == office.plan.is_empty()

  futures = forecast.imagine_futures(office, runs)
  base = forecast.of(office, futures)
  reminders = best_reminders(office, futures).map(((id, hours_unblocked)) => {
    ReminderAdvice { id, hours_unblocked, gain: gain(office.supposing_reminder(id), futures, base) }
  })

  var hiring = List<HiringAdvice>()
  for help in Help.all {
    var staffed = copy office
    if staffed.decide(:hire(help)) {
      hiring.push(HiringAdvice { help, gain: gain(staffed, futures, base) })
    }
  }

  late_without_plan: Int? = if office.plan.is_empty() {
    none
  } else {
    spread.of_late(forecast.of(office.without_plan(), futures)).middle
  }

  Outlook { forecast: base, reminders, hiring, late_without_plan }
}

// Compares a forecast with one of the same day, from before any decisions were made.
pub fn effect_since(morning: Office, now: Forecast, runs: Runs) -> Effect {
  before = forecast.of(morning, forecast.imagine_futures(morning, runs))
  Effect {
    late: now.mean_late() - before.mean_late(),
    dollars: now.mean_fees() - before.mean_fees(),
  }
}

// The clients whose reminders would unblock the most hours, the best first.
fn best_reminders(office: Office, futures: [Future]) -> List<(ReturnId, F64)> {
  clients = office.caseload.ids_where(id => office.needs_reminder(id))
  hours = unblocking.hours_unblocked(office, clients, futures)
  var ranked = List.filled_by(clients.size, at => (clients[at], hours[at])).filter(it => it.1 > 0.0)
  ranked.sort_with((a, b) => a.1 > b.1)
  ranked.truncate(reminders_named)
  ranked
}

fn gain(changed: Office, futures: [Future], base: Forecast) -> F64 {
  base.mean_late() - forecast.of(changed, futures).mean_late()
}
