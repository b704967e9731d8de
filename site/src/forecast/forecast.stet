// Plays the rest of the season many times over, supposing that the owner does nothing more.
//
// Everything in this folder works from an Office, which holds only what the firm knows. It never
// sees a Season, and it plays on copies.
import random
import ../rules/calendar { season_length }
import ../rules/caseload { Caseload }
import ../rules/fees
import ../rules/future { Future }
import ../rules/office { Office }
import ../rules/tax_return { ReturnId }
import ./beliefs

// This has nothing to do with the season's seed, from which the real future could be worked out.
const forecast_seed = 1040

pub type Runs = Int where 1 <= it <= 10_000

// What a return was still waiting for at the deadline.
pub table Holdup | label: Str {
  documents      | "Documents never came"
  business       | "Held up by a business"
  preparer       | "Not prepared in time"
  reviewer       | "Not reviewed in time"
}

// How one return fared, in numbers of futures.
pub data Prospect {
  // This is indexed by the day on which it was filed for the last time.
  filed_on: List<Int> = List.filled(season_length, 0),
  // This is in the order of `Holdup.all`.
  held_by: List<Int> = List.filled(Holdup.all.size, 0),
}

pub fn Prospect.on_time(self) -> Int { @filed_on.sum() }
pub fn Prospect.late(self) -> Int { @held_by.sum() }

// How one future went for the whole firm.
pub data Ending {
  // How many returns stood filed on each morning, from the day of the forecast on.
  filed_by_morning: List<Int>,
  late: Int,
  net_fees: Int,
}

pub data Forecast { today: Int, prospects: List<Prospect>, endings: List<Ending> }

// The same office always gets the same futures. So a figure moves because something has happened,
// and not because the dice were thrown again.
pub fn imagine_futures(office: Office, runs: Runs) -> List<Future> {
  odds = List.filled_by(office.caseload.returns.size, id => beliefs.habit_odds(office, id))
  var rng = random.new(forecast_seed), futures = List<Future>()
  for _ in 0..runs { futures.push(future.draw(odds, edit rng)) }
  futures
}

pub fn play_out(edit office: Office, imagined: Future) -> Ending {
  var filed_by_morning: List<Int> = [office.filed_count()]
  while not office.is_closed() {
    office.work_day(imagined.mail_for(office))
    filed_by_morning.push(office.filed_count())
  }

  Ending { filed_by_morning, late: office.open_count(), net_fees: fees.net_fees(office) }
}

pub fn holdup(caseload: Caseload, id: ReturnId) -> Holdup {
  item = caseload.returns[id]
  if not item.has_documents() { return :documents }
  if item.needs.any(need => not caseload.returns[need].is_filed()) { return :business }
  if item.is_prepared() { :reviewer } else { :preparer }
}

fn Prospect.record(edit self, caseload: Caseload, id: ReturnId) {
  match caseload.returns[id].standing {
    :filed(day) => @filed_on[day] += 1
    :open => @held_by[Int(holdup(caseload, id))] += 1
    :extended => {}
  }
}

pub fn of(office: Office, futures: [Future]) -> Forecast {
  var prospects = office.caseload.returns.map(_ => Prospect {}), endings = List<Ending>()
  for imagined in futures {
    var trial = copy office
    endings.push(play_out(edit trial, imagined))
    for id in 0..prospects.size { prospects[id].record(trial.caseload, id) }
  }

  Forecast { today: office.today, prospects, endings }
}

// The share of futures in which a return is filed on time.
pub fn Forecast.chance(self, id: ReturnId) -> F64 {
  F64(@prospects[id].on_time()) / F64(@endings.size)
}

pub fn Forecast.mean_late(self) -> F64 { F64(@endings.sum(it => it.late)) / F64(@endings.size) }

pub fn Forecast.mean_fees(self) -> F64 { F64(@endings.sum(it => it.net_fees)) / F64(@endings.size) }
