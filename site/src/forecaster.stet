// Keeps the forecast up to date, in a worker so that the page stays quick.
import storage
import worker
import ./forecast/comparison { Comparison }
import ./forecast/forecast { Runs }
import ./forecast/outlook { Effect, Outlook }
import ./forecast/spread { Spread }
import ./game
import ./rules/office { Office }
import ./rules/playthrough { Hindsight }
import ./rules/tax_return { ReturnId }

const usual_runs = 400
pub const run_choices: List<Runs> = [100, usual_runs, 2000]

// An outlook, and what it was made from.
data Report { office: Office, runs: Runs, outlook: Outlook, effect: Effect? }

live chosen_runs = storage.slot<Int>("futures", usual_runs)
pub live runs: Runs = run_choices.first_where(count => count == @chosen_runs.value) else usual_runs

var report: Report? = none

// While a new forecast is on its way this is the last one, unless that was of another season.
pub live latest: Outlook? = if @report is some(made)
    and made.office.has_same_clients(game.firm)
    and made.office.today <= game.firm.today {
  made.outlook
} else {
  none
}

pub live is_current = @report is some(made) and made.office == game.firm and made.runs == @runs

// What today's decisions have done to the forecast, if there have been any.
pub live effect: Effect? = if game.can_undo
    and @report is some(made)
    and made.office.today == game.firm.today {
  made.effect
} else {
  none
}

// A return's chance of being on time, if the latest forecast gives it one.
pub fn chance(id: ReturnId) -> F64? { @latest?.forecast.chance(id) }

pub fn set_runs(count: Int) { @chosen_runs.set(count) }

fn run_forecast(known: Office, morning: Office, count: Runs) -> (Outlook, Effect?) {
  made = outlook.of(known, count)
  (made, if known == morning { none } else { outlook.effect_since(morning, made.forecast, count) })
}

task keep_current {
  restart on game.firm, @runs

  // The live season only changes by being saved, and forecasting saves nothing.
  claim never uses Storage.set

  // The worker gets copies of the office, and nothing else of the season.
  (known, morning, count) = (copy game.firm, copy game.this_morning, @runs)
  from_worker = await worker.run(() => run_forecast(known, morning, count))
  (made, change) = from_worker else run_forecast(known, morning, count)
  @report = Report { office: known, runs: count, outlook: made, effect: change }
}

var recalled: (Hindsight, Spread)? = none

// The number of late returns in the opening day's forecast, once that's been run again at the end.
pub live late_at_opening: Spread? = if @recalled is some((hindsight, late))
    and game.hindsight == hindsight {
  late
} else {
  none
}

fn forecast_late(opening: Office, count: Runs) -> Spread {
  spread.of_late(forecast.of(opening, forecast.imagine_futures(opening, count)))
}

task recall_the_opening {
  restart on game.hindsight

  claim never uses Storage.set

  hindsight = copy game.hindsight else return
  (opening, count) = (copy hindsight.opening, hindsight.opening_runs)
  from_worker = await worker.run(() => forecast_late(opening, count))
  @recalled = (hindsight, from_worker else forecast_late(opening, count))
}

// This is none if the worker can't be loaded. So many forecasts would freeze the page without one.
pub fn compare_help(known: Office, count: Runs) -> Comparison? {
  claim never uses Storage.set

  await worker.run(() => comparison.of(known, count))
}
