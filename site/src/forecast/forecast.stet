// Plays the rest of the season many times over, supposing that the owner leaves it to the plan.
//
// Everything in this folder works from an Office, which holds only what the firm knows. It never
// sees a Season, and it plays on copies.
import random
import ../rules/calendar { season_length }
import ../rules/caseload { Caseload }
import ../rules/fees
import ../rules/future { Future }
import ../rules/office { Office }
import ../rules/planner
import ../rules/tax_return { ReturnId, Standing }
import ./beliefs

// This has nothing to do with the season's seed, from which the real future could be worked out.
const forecast_seed = 1040

pub type Runs = Int where 1 <= it <= 10_000

// What a return was still waiting for at the deadline.
pub table Holdup | label: Str {
  documents      | "Documents never came"
  business       | "Held up by a business"
  preparer       | "Not prepared in time"
  reviewer       | "Not reviewed in time"
}

// How one return fared, in numbers of futures.
pub data Prospect {
  // This is indexed by the day on which it was filed for the last time.
  filed_on: List<Int> = List.filled(season_length, 0),
  // This is in the order of `Holdup.all`.
  held_by: List<Int> = List.filled(Holdup.all.size, 0),
}

pub fn Prospect.on_time(self) -> Int { @filed_on.sum() }
pub fn Prospect.late(self) -> Int { @held_by.sum() }

// How one future went for the whole firm.
pub data Ending {
  // How many returns stood filed on each morning, from the day of the forecast on.
  filed_by_morning: List<Int>,
  late: Int,
  net_fees: Int,
}

pub data Forecast { today: Int, prospects: List<Prospect>, endings: List<Ending> }

// The same office always gets the same futures. So a figure moves because something has happened,
// and not because the dice were thrown again.
pub fn imagine_futures(office: Office, runs: Runs) -> List<Future> {
  claim result.size == runs

  odds = List.filled_by(office.caseload.returns.size, id => beliefs.habit_odds(office, id))
  var rng = random.new(forecast_seed), futures = List<Future>()
  for _ in 0..runs { futures.push(future.draw(odds, edit rng)) }
  futures
}

spec fn office_at_end(office: Office, imagined: Future) -> Office? {
  imagined.after_days(office, season_length - office.today)
}

spec fn standing_at_end(office: Office, imagined: Future, id: Int) -> Standing? {
  ended = try office_at_end(office, imagined)
  ended.caseload.returns.get(id)?.standing
}

spec fn filed_after(office: Office, imagined: Future, days: Int) -> Int {
  then = imagined.after_days(office, days) else return -1
  then.caseload.returns.count(item => item.standing is :filed(_))
}

// Whether an ending has the right counts for this future.
spec fn Ending.is_of(self, office: Office, imagined: Future) -> Bool {
  office_at_end(office, imagined) is some(ended)
    and @late == ended.caseload.returns.count(item => item.standing is :open)
    and @filed_by_morning.size == season_length - office.today + 1
    and every days, filed in @filed_by_morning { filed == filed_after(office, imagined, days) }
}

// Whether a prospect counts the futures in which this return ends up filed, and those in which it's
// late.
spec fn Prospect.is_of(self, office: Office, futures: [Future], id: Int) -> Bool {
  @filed_on.sum() == futures.count(it => standing_at_end(office, it, id) is some(:filed(_)))
    and @held_by.sum() == futures.count(it => standing_at_end(office, it, id) is some(:open))
}

pub fn play_out(edit office: Office, imagined: Future) -> Ending {
  // Each day that's left goes just as a live one would, if this were the real future.
  claim office_at_end(old office, imagined) == some(office)
  claim office.is_closed() and office.caseload.returns.size == old office.caseload.returns.size
  claim result.is_of(old office, imagined)

  var filed_by_morning: List<Int> = [office.filed_count()]
  while not office.is_closed() {
    invariant office.today >= old office.today
    invariant imagined.after_days(old office, office.today - old office.today) == some(office)
    invariant filed_by_morning.size == office.today - old office.today + 1
    invariant every days, filed in filed_by_morning {
      filed == filed_after(old office, imagined, days)
    }

    _ = planner.carry_out(edit office)
    office.work_day(imagined.mail_for(office))
    filed_by_morning.push(office.filed_count())
  }

  Ending { filed_by_morning, late: office.open_count(), net_fees: fees.net_fees(office) }
}

pub fn holdup(caseload: Caseload, id: ReturnId) -> Holdup {
  item = caseload.returns[id]
  if not item.has_documents() { return :documents }
  if item.needs.any(need => not caseload.returns[need].is_filed()) { return :business }
  if item.is_prepared() { :reviewer } else { :preparer }
}

fn Prospect.record(edit self, caseload: Caseload, id: ReturnId) {
  match caseload.returns[id].standing {
    :filed(day) => @filed_on[day] += 1
    :open => @held_by[Int(holdup(caseload, id))] += 1
    :extended => {}
  }
}

pub fn of(office: Office, futures: [Future]) -> Forecast {
  claim result.today == office.today and result.prospects.size == office.caseload.returns.size
  claim result.endings.size == futures.size
  claim every at, ending in result.endings { ending.is_of(office, futures[at]) }
  claim every id, prospect in result.prospects { prospect.is_of(office, futures, id) }

  var prospects = office.caseload.returns.map(_ => Prospect {}), endings = List<Ending>()
  for played, imagined in futures {
    invariant prospects.size == office.caseload.returns.size
    invariant every id, prospect in prospects { prospect.is_of(office, futures[..played], id) }

    var trial = copy office
    endings.push(play_out(edit trial, imagined))
    for id in 0..prospects.size {
      invariant prospects.size == office.caseload.returns.size
      invariant every earlier in 0..id {
        prospects[earlier].is_of(office, futures[..played + 1], earlier)
      }

      invariant every later in id..prospects.size {
        prospects[later].is_of(office, futures[..played], later)
      }

      prospects[id].record(trial.caseload, id)
    }
  }

  Forecast { today: office.today, prospects, endings }
}

// The share of futures in which a return is filed on time. One that's on extension is neither on
// time nor late in any, so it has none.
pub fn Forecast.chance(self, id: ReturnId) -> F64? {
  prospect = @prospects[id]
  if prospect.on_time() + prospect.late() == 0 { return none }
  F64(prospect.on_time()) / F64(@endings.size)
}

pub fn Forecast.mean_late(self) -> F64 { F64(@endings.sum(it => it.late)) / F64(@endings.size) }

pub fn Forecast.mean_fees(self) -> F64 { F64(@endings.sum(it => it.net_fees)) / F64(@endings.size) }
