// The live season: an office, and the future that its clients really have in store.
import json { Json }
import random
import ../forecast/forecast { Runs }
import ../forecast/outlook
import ./calendar { opening_day, season_length }
import ./caseload { Caseload }
import ./future { Future }
import ./habits { Habit }
import ./journal { Entry }
import ./office { Decision, Office, is_carried_out }
import ./planner
import ./roster
import ./tax_return { are_same_jobs }

pub type Move = decide(Decision) | end_day
pub Move is Json

pub type Season {
  pub readonly office: Office,
  pub readonly journal: List<Entry>,
  // How many returns stood filed on each morning so far.
  pub readonly filed_by_morning: List<Int>,
  // This is private, so no other module can see what the clients are going to do.
  hidden: Future,
}
  // From the first day to the last, each return calls for the same documents and businesses.
  claim every method {
    are_same_jobs(old @office.caseload.returns, @office.caseload.returns)
  }

fn clients_of(seed: u32) -> Caseload {
  var rng = random.stream(seed, 0)
  roster.draw(edit rng)
}

// The season as the console finds it, on the opening day.
pub fn Season.new(seed: u32) -> Season {
  claim result.office.today == opening_day and result.office.rushed is none

  // All that the office has had from the hidden future is the first week's mail.
  claim result.hidden.after_days(Office(clients_of(seed)), opening_day) == some(result.office)

  caseload = clients_of(seed)
  var future_rng = random.stream(seed, 1)
  odds = caseload.returns.map(item => item.last_year.next_year_odds())
  hidden = future.draw(odds, edit future_rng)
  var season = Season { office: Office(caseload), journal: [], filed_by_morning: [0], hidden }
  for day in 0..opening_day {
    invariant season.hidden.after_days(Office(caseload), day) == some(season.office)

    season.end_day()
  }

  season
}

pub spec fn Season.has_future_of(self, seed: u32) -> Bool {
  identical(@hidden, Season(seed).hidden)
}

// A seed and a list of moves are all that's needed to bring a season back.
pub fn replay(seed: u32, moves: [Move]) -> Season {
  claim result.office.today
    == min(opening_day + moves.count(move => move == :end_day), season_length)

  // Every move is played once and in order, against the future that the seed gives.
  claim before Season.play(_, move) { moves.get(Season.play.calls.size) == move }
  claim Season.play.calls.size == moves.size
  claim result.has_future_of(seed)

  var season = Season(seed)
  for move in moves { season.play(move) }
  season
}

pub fn Season.allows(self, move: Move) -> Bool {
  match move {
    :decide(decision) => @office.allows(decision)
    :end_day => not @office.is_closed()
  }
}

// A move that isn't allowed changes nothing.
pub fn Season.play(edit self, move: Move) {
  // No move changes the clients' habits or their luck, so a replay is a fair comparison.
  claim identical(@hidden, old @hidden)

  claim @office.today == min(old @office.today + Int(move == :end_day), season_length)

  // A decision takes effect without the hidden future, which only acts as a day ends.
  claim match move {
    :decide(decision) if old @office.allows(decision) =>
      is_carried_out(decision, old @office, @office)
    :end_day if not old @office.is_closed() => @hidden.next_morning(old @office) == some(@office)
    else => identical(self, old self)
  }

  if not @allows(move) { return }
  match move {
    :decide(decision) => @decide(decision)
    :end_day => @end_day()
  }
}

fn Season.decide(edit self, decision: Decision) {
  before = copy @office.caseload
  _ = @office.decide(decision)
  event = journal.of_decision(decision, before, @office.caseload)
  @journal.push(Entry { day: @office.today, event })
}

fn Season.end_day(edit self) {
  before = copy @office
  planned = planner.carry_out(edit @office)
  @journal.extend(journal.of_plan(before.today, planned, before.caseload))
  mail = @hidden.mail_for(@office)
  @office.work_day(mail)
  @journal.extend(journal.of_day(before.today, mail, before.caseload, @office.caseload))
  @filed_by_morning.push(@office.filed_count())
}

// What the clients were really like, which isn't told until the season is over.
pub fn Season.true_habits(self) -> List<Habit>? {
  claim (result is none) == not @office.is_closed()

  if @office.is_closed() { @hidden.habits } else { none }
}

// Take two seasons that look alike, whatever their clients have in store. After the same move they
// still look alike and have the same forecast, unless it ended a day on which their mail differed.
// Nothing calls this. It's here for its claim.
pub fn keeps_future_hidden(
  edit one: Season,
  edit other: Season,
  move: Move,
  runs: Runs,
) -> ProofOnly<Bool> {
  claim result

  var evening = copy one.office
  _ = planner.carry_out(edit evening)
  is_mail_alike = one.hidden.mail_for(evening) == other.hidden.mail_for(evening)
  if not look_alike(one, other) or (move == :end_day and not is_mail_alike) {
    return proof_only(true)
  }

  one.play(move)
  other.play(move)
  forecasts = (outlook.of(one.office, runs), outlook.of(other.office, runs))
  proof_only(look_alike(one, other) and identical(forecasts.0, forecasts.1))
}

// Whatever the day's mail turns out to be, the plan has made the same reminders and hires in both.
// This too is only here for its claim.
pub fn plans_without_foresight(edit one: Season, edit other: Season) -> ProofOnly<Bool> {
  claim result

  if not look_alike(one, other) { return proof_only(true) }
  one.play(:end_day)
  other.play(:end_day)
  proof_only(
    one.office.reminders == other.office.reminders and one.office.hires == other.office.hires
  )
}

// Whether they're the same in all but the hidden future.
fn look_alike(one: Season, other: Season) -> Bool { one == Season { ..other, hidden: one.hidden } }
