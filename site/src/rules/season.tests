import ../forecast/forecast
import ../forecast/outlook
import ./calendar { Day, april, march, the_end }
import ./fees
import ./mail
import ./moves { chase_daily, id_of, until }
import ./plan { Bookings }
import ./staff { Help }
import ./tax_return { ReturnId, TaxReturn }

type Client = Int where 0 <= it < 48

type Step =
  | remind(Client)
  | extend(Client)
  | hire_preparer
  | hire_assistant
  | chase_daily(Bool)
  | book(Help, Day)
  | cancel(Help)
  | rebook(Bookings)
  | rush(Client)
  | stop_rushing(Client)
  | wait
  | wait_a_week

fn moves_for(step: Step) -> List<Move> {
  match step {
    :remind(id) => [:decide(:remind(id))]
    :extend(id) => [:decide(:extend([id]))]
    :hire_preparer => [:decide(:hire(:preparer))]
    :hire_assistant => [:decide(:hire(:assistant))]
    :chase_daily(is_on) => [:decide(:replan(:chase_daily(is_on)))]
    :book(help, start) => [:decide(:replan(:book(help, start)))]
    :cancel(help) => [:decide(:replan(:cancel(help)))]
    :rebook(bookings) => [:decide(:replan(:rebook(bookings)))]
    :rush(id) => [:decide(:rush(id))]
    :stop_rushing(id) => [:decide(:stop_rushing(id))]
    :wait => [:end_day]
    :wait_a_week => List.filled(5, Move.end_day)
  }
}

// This reads only the journal, and so checks the rules without trusting the caseload's own record.
// It gives the returns that stand filed at the end.
fn audit(season: Season) -> Set<ReturnId> {
  returns = season.office.caseload.returns
  var arrivals = List.filled(returns.size, 0), filed = Set<ReturnId>()
  for day in 0..season.office.today {
    for entry in season.journal.filter(entry => entry.day == day) {
      match entry.event {
        :arrived(id, _) => arrivals[id] += 1
        :corrected(id, _, _) => unfile(edit filed, id, season)
        :filed(id) => {
          expect arrivals[id] == returns[id].documents.size and not filed.has(id)
          expect returns[id].needs.all(need => filed.has(need))
          _ = filed.add(id)
        }
        else => {}
      }
    }

    expect season.filed_by_morning[day + 1] == filed.size
  }

  filed
}

fn unfile(edit filed: Set<ReturnId>, source: ReturnId, season: Season) {
  _ = filed.swap_remove(source)
  for id, item in season.office.caseload.returns {
    if item.needs.has(source) { unfile(edit filed, id, season) }
  }
}

test "whatever the owner does, the journal shows that the rules were kept" (
  seed: u32,
  steps: List<Step>,
) {
  season = replay(seed, steps.flat_map(moves_for) + until(the_end))
  expect season.office.is_closed()
  filed = audit(season)
  for id, item in season.office.caseload.returns { expect item.is_filed() == filed.has(id) }
}

test "the console opens a week in, with the clients' habits hidden" {
  season = Season(1)
  expect season.office.today == march(22) and season.filed_by_morning.size == 6
  expect season.true_habits() is none
  expect replay(1, until(the_end)).true_habits() is not none
}

test "a move that isn't allowed changes nothing" {
  expect replay(1, [:decide(:remind(999)), :decide(:extend([]))]) == Season(1)
  expect replay(1, List.filled(40, Move.end_day)) == replay(1, until(the_end))
}

test "the journal names the owners who were extended with a business" {
  var season = Season(1)
  ids = ["Northside Tile", "Keiko Abbott", "Rosa Farah", "Milo Yoon"].map(it => id_of(it, season))
  season.play(:decide(:extend([ids[0]])))
  expect season.journal.last()?.event == :extended(ids)
}

test "two seasons that differ only in what's hidden have the same forecast" {
  var real = Season(7), other = Season { ..Season(7), hidden: Season(8).hidden }
  for decision in [
    Decision.remind(id_of("Juniper Bakery")),
    :hire(:assistant),
    :extend([id_of("Ironwood Builders")]),
    :rush(id_of("Maple Row Cafe")),
  ] {
    real.play(:decide(decision))
    other.play(:decide(decision))
    expect outlook.of(real.office, 20) == outlook.of(other.office, 20)
  }

  real.play(:end_day)
  other.play(:end_day)
  expect real.office != other.office
}

test "a forecast that's handed the real future foretells the season exactly" (
  seed: u32,
  chases_daily: Bool,
  bookings: Bookings,
  steps: List<Step>,
  rushed: Client?,
) {
  var moves = ([Step.chase_daily(chases_daily), :rebook(bookings)] + steps).flat_map(moves_for)
  if rushed is some(id) { moves.push(:decide(:rush(id))) }
  (now, ended) = (replay(seed, moves), replay(seed, moves + until(the_end)))
  foretold = forecast.of(now.office, [now.hidden])
  expect foretold.endings[0].filed_by_morning == ended.filed_by_morning[now.office.today..]
  expect foretold.endings[0].net_fees == fees.net_fees(ended.office)
  for id, item in ended.office.caseload.returns {
    filed_on = foretold.prospects[id].filed_on
    for day, count in filed_on {
      expect count == if item.standing == :filed(day) { 1 } else { 0 }
    }

    expect foretold.prospects[id].late() == if item.is_open() { 1 } else { 0 }
  }
}

// This goes by what the owner saw each morning, and not by what the returns record.
test "in the last week, a return can be extended just if it's open and has stood filed since April 16" (
  seed: u32,
  early: List<Step>,
  late: List<(Client, Bool)>,
) {
  var season = Season(seed), seen_filed = Set<ReturnId>()
  for move in early.flat_map(moves_for) + until(april(16)) {
    if season.office.today < april(16) { season.play(move) }
  }

  for (chosen, ends_day) in late + List.filled(7, (Client(0), true)) {
    for id, item in season.office.caseload.returns {
      if item.is_filed() { _ = seen_filed.add(id) }
      is_in_time =
        season.office.today == april(16) or (season.office.today < the_end and seen_filed.has(id))
      expect season.allows(:decide(:extend([id]))) == (item.is_open() and is_in_time)
    }

    season.play(if ends_day { :end_day } else { :decide(:extend([chosen])) })
  }
}

test "a morning in the last week has a new return to extend just if that was filed the morning before" (
  seed: u32,
) {
  var season = Season(seed)
  while not season.office.is_closed() {
    before = copy season.office
    season.play(:end_day)
    now = season.office
    reopened = now.caseload.ids_where(
      id => before.caseload.returns[id].is_filed() and now.caseload.returns[id].is_open()
    )
    expect now.has_newly_extendable()
      == (april(19) <= now.today <= april(23) and not reopened.is_empty())
  }
}

fn left_alone(seed: u32, day: Day) -> Season { replay(seed, until(day)) }

test "in season 52, a request for a reopened return and another is refused whole" {
  var season = left_alone(52, april(19))
  (jonas, dina) = (id_of("Jonas Haddad", season), id_of("Dina Walsh", season))
  expect season.allows(:decide(:extend([jonas]))) and season.office.caseload.returns[dina].is_open()
  season.play(:decide(:extend([jonas, dina])))
  expect season == left_alone(52, april(19))
}

test "a reopened return can be extended from the mail of April 16 to that of April 22" {
  for (seed, day, client, is_allowed) in [
    (1, april(19), "Jonas Joshi", false),
    (37, april(23), "Olga Doyle", true),
    (15, the_end, "Carl Zeller", false),
  ] {
    season = left_alone(u32(seed), day)
    id = id_of(client, season)
    expect season.office.caseload.returns[id].is_open()
    expect season.office.caseload.returns[id].was_reopened
    expect season.allows(:decide(:extend([id]))) == is_allowed
  }
}

fn chased_on(day: Int, season: Season) -> List<Text> {
  season.journal.filter(it => it.day == day and it.is_by_plan).filter_map(entry => {
    :reminded(id) = entry.event else return none
    some(Text(season.office.caseload.returns[id].client))
  })
}

test "season 22, chased daily, ends with 40 on time" {
  season = replay(22, [chase_daily] + until(the_end))
  expect [22, 23, 24, 25].map(date => chased_on(march(date), season).join(", ")) == [
    "Kestrel Print, Granite Vets",
    "Alder Mill, Juniper Bakery",
    "Orchard Realty, Maple Row Cafe",
    "Northside Tile, Dina Gupta",
  ]
  ended = season.office
  expect (ended.filed_count(), ended.open_count(), fees.net_fees(ended)) == (40, 8, 55_050)
}

fn depends_on(caseload: Caseload, id: ReturnId, source: ReturnId) -> Bool {
  caseload.returns[id].needs.any(need => need == source or depends_on(caseload, need, source))
}

// A slow model of Chase daily, from the ticket's words.
fn due_a_reminder(office: Office) -> List<Text> {
  if not office.plan.chases_daily { return [] }
  returns = office.caseload.returns
  var ranked = List<(Int, Text, Text)>()
  for source, item in returns {
    if not office.allows(:remind(source)) { continue }
    waiting = office.caseload.ids_where(
      id => returns[id].is_open() and depends_on(office.caseload, id, source)
    )
    hours = waiting.sum(id => Int(returns[id].review_hours)) + item.prep_hours + item.review_hours
    ranked.push((-hours, item.client.lower_ascii(), item.client))
  }

  ranked.sorted()[..min(office.reminders_left(), ranked.size)].map(it => it.2)
}

test "whatever the owner does, the plan reminds those whom a slow model picks" (
  seed: u32,
  steps: List<Step>,
) {
  var season = Season(seed)
  for move in [chase_daily] + steps.flat_map(moves_for) + until(the_end) {
    before = copy season.office
    season.play(move)
    if move == :end_day {
      expect chased_on(before.today, season) == due_a_reminder(before)
    }
  }
}

// Season 22's wages and net fees, if the owner does this and then only ends days.
fn takings_after(steps: List<Step>) -> (Int, Int) {
  ended = replay(22, steps.flat_map(moves_for) + until(the_end)).office
  (ended.hires.sum(hire => hire.wages()), fees.net_fees(ended))
}

test "a booking for April 5 can be cancelled or moved for free on April 1, but not on April 2" {
  until_april_1 = [Step.book(:assistant, april(5))] + List.filled(april(1) - march(22), Step.wait)
  expect takings_after(until_april_1 + [Step.cancel(:assistant)]) == (0, 39_300)
  expect takings_after(until_april_1 + [Step.book(:assistant, april(23))]).0 == 120
  for too_late in [Step.cancel(:assistant), :book(:assistant, april(23))] {
    expect takings_after(until_april_1 + [Step.wait, too_late]) == (1800, 37_500)
  }
}

test "hiring by hand drops that helper's booking, and no other" {
  expect takings_after([:book(:assistant, april(12)), :hire_assistant]).0 == 2760
  expect takings_after([:book(:preparer, april(12)), :hire_assistant]).0 == 2760 + 900
}

fn Season.rush(edit self, client: Str) { @play(:decide(:rush(id_of(client, self)))) }

fn Season.return_of(self, client: Str) -> TaxReturn {
  @office.caseload.returns[id_of(client, self)]
}

fn Season.work_on(self, client: Str) -> Text {
  item = @return_of(client)
  "{item.prepared} of {item.prep_hours}, {item.reviewed} of {item.review_hours}"
}

test "Faye Okafor, rushed on March 22, is filed that day in place of Fern & Flint" {
  expect left_alone(22, march(23)).return_of("Fern & Flint").is_filed()
  var season = Season(22)
  season.rush("Faye Okafor")
  season.play(:end_day)
  expect season.return_of("Faye Okafor").standing == :filed(march(22))
    and season.office.rushed is none
  expect season.work_on("Fern & Flint") == "14 of 14, 3 of 4"
}

test "rushing Priya Lindt takes the rush from Faye Okafor" {
  var season = Season(22)
  season.rush("Faye Okafor")
  season.rush("Priya Lindt")
  season.play(:end_day)
  expect season.return_of("Priya Lindt").standing == :filed(march(22))
  expect season.work_on("Faye Okafor") == "2 of 4, 0 of 2"
}

test "Granite Vets, rushed on March 24, sets Kestrel Print aside until it's filed or the rush stops" {
  var season = replay(22, [chase_daily] + until(march(24)))
  season.rush("Granite Vets")
  season.play(:end_day)
  granite = id_of("Granite Vets", season)
  expect season.office.rushed == granite and season.work_on("Granite Vets") == "10 of 15, 0 of 4"
  expect season.work_on("Kestrel Print") == "10 of 13, 0 of 4"

  var stopped = copy season
  season.play(:end_day)
  expect season.return_of("Granite Vets").standing == :filed(march(25))
  stopped.play(:decide(:stop_rushing(granite)))
  stopped.play(:end_day)
  expect stopped.work_on("Granite Vets") == "15 of 15, 0 of 4"
  expect stopped.work_on("Kestrel Print") == "13 of 13, 1 of 4"
}

test "in season 2, Priya Joshi's rush doesn't come back when a correction reopens her return" {
  var season = left_alone(2, march(24))
  season.rush("Priya Joshi")
  season.play(:end_day)
  expect season.return_of("Priya Joshi").standing == :filed(march(24))
  for _ in 0..2 { season.play(:end_day) }
  priya = season.return_of("Priya Joshi")
  expect priya.is_open() and priya.unfiled_on == march(26) and season.office.rushed is none
  expect (priya.reviewed, priya.review_hours) == (1, 3)
}

// The day on which a return is next filed if the owner only ends days, or else `the_end`.
fn next_filed(take season: Season, id: ReturnId) -> Int {
  while not season.office.is_closed() {
    season.play(:end_day)
    if season.office.caseload.returns[id].standing is :filed(day) { return day }
  }

  the_end
}

// If he went ahead of his own business, he wouldn't be filed until April 8.
test "in season 2, rushing Tariq Reyes on April 5 files him on April 6 and not April 7" {
  var season = left_alone(2, april(5))
  tariq = id_of("Tariq Reyes", season)
  expect next_filed(season, tariq) == april(7)
  season.rush("Tariq Reyes")
  expect next_filed(season, tariq) == april(6)
}

test "a rush never files its return later than no rush would, or than rushing its business would" (
  seed: u32,
  steps: List<Step>,
  id: Client,
) {
  var calm = replay(seed, steps.flat_map(moves_for))
  if calm.office.rushed is some(other) { calm.play(:decide(:stop_rushing(other))) }
  var rushed = copy calm
  rushed.play(:decide(:rush(id)))
  soonest = next_filed(rushed, id)
  expect soonest <= next_filed(calm, id)
  if calm.office.caseload.returns[id].needs is [business] {
    calm.play(:decide(:rush(business)))
    expect soonest <= next_filed(calm, id)
  }
}

// The rushed return, then the businesses that it waits for, then theirs.
fn rush_circles(returns: [TaxReturn], rushed: ReturnId?) -> List<List<ReturnId>> {
  var circles = List<List<ReturnId>>(), circle = List<ReturnId>()
  if rushed is some(id) { circle.push(id) }
  while not circle.is_empty() {
    circles.push(circle)
    circle = circle.flat_map(id => returns[id].needs)
  }

  circles
}

// A slow model of a day's work, from the tickets' words. It chooses afresh for every hour.
fn worked(take returns: List<TaxReturn>, rushed: ReturnId?, office: Office) -> List<TaxReturn> {
  circles = rush_circles(returns, rushed)
  line = List
    .filled_by(returns.size, id => ReturnId(id))
    .filter(id => returns[id].missing_count() == 0)
    .sorted_by(id => {
      complete_on = returns[id].documents.filter_map(it => it.received_on).max() else 0
      circle = circles.find_last_where(it => it.has(id)).map(at => Int(at)) else -1
      (-circle, returns[id].kind == :personal, complete_on)
    })

  helpers = office.hires.filter(it => it.starts_on <= office.today).map(it => it.help)
  for _ in 0..(if helpers.has(:preparer) { 16 } else { 10 }) {
    id = line.first_where(it => returns[it].is_open() and not returns[it].is_prepared()) else break
    returns[id].prepared += 1
  }

  for _ in 0..(if helpers.has(:assistant) { 7 } else { 5 }) {
    id = line.first_where(it => {
      item = returns[it]
      item.is_open() and item.is_prepared() and item.needs.all(need => returns[need].is_filed())
    }) else break

    edit chosen = returns[id]
    chosen.reviewed += 1
    if chosen.reviewed == chosen.review_hours { chosen.standing = :filed(office.today) }
  }

  returns
}

test "whatever the owner rushes, each day's work and the rush itself are as a slow model has them" (
  seed: u32,
  steps: List<Step>,
  daily: List<Client?>,
) {
  var moves = steps.flat_map(moves_for)
  for chosen in daily + List.filled(25, none) {
    if chosen is some(id) { moves.push(:decide(:rush(id))) }
    moves.push(:end_day)
  }

  var season = Season(seed), rushed: ReturnId? = none
  for move in moves {
    if season.office.is_closed() { break }
    var before = copy season.office
    season.play(move)
    returns = season.office.caseload.returns
    match move {
      :decide(:rush(id)) if returns[id].is_open() => rushed = id
      :decide(:stop_rushing(id)) if rushed == id => rushed = none
      :end_day => {
        _ = planner.carry_out(edit before)
        var opened = copy before.caseload
        mail.open_mail(edit opened, season.hidden.mail_for(before), before.today)
        expect returns == worked(opened.returns, rushed, before)
      }
      else => {}
    }

    if rushed is some(id) and (not returns[id].is_open() or season.office.is_closed()) {
      rushed = none
    }

    expect season.office.rushed == rushed
  }
}
