// Keeps the forecast up to date, in a worker so that the page stays quick.
import storage
import worker
import ./forecast/forecast { Runs }
import ./forecast/outlook { Outlook }
import ./game
import ./rules/office { Office }

const usual_runs = 400
pub const run_choices: List<Runs> = [100, usual_runs, 2000]

// An outlook, and what it was made from.
data Report { seed: u32, office: Office, runs: Runs, outlook: Outlook }

live chosen_runs = storage.slot<Int>("futures", usual_runs)
pub live runs: Runs = run_choices.first_where(count => count == @chosen_runs.value) else usual_runs

var report: Report? = none

// While a new forecast is on its way this is the last one, unless that was of another season.
pub live latest: Outlook? = if @report is some(made)
    and made.seed == game.seed
    and made.office.today <= game.firm.today {
  made.outlook
} else {
  none
}

pub live is_current = @report is some(made) and made.office == game.firm and made.runs == @runs

// Each return's chance of being on time. It's empty until there's a forecast.
pub live chances: List<F64> = if @latest is some(made) {
  List.filled_by(made.forecast.prospects.size, id => made.forecast.chance(id))
} else {
  []
}

pub fn set_runs(count: Int) { @chosen_runs.set(count) }

task keep_current {
  restart on game.firm, @runs

  // The worker gets a copy of the office, and nothing else of the season.
  (seed, known, count) = (game.seed, copy game.firm, @runs)
  from_worker = await worker.run(() => outlook.of(known, count))
  @report = Report {
    seed,
    office: known,
    runs: count,
    outlook: from_worker else outlook.of(known, count),
  }
}
