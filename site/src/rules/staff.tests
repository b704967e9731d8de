import ./calendar { april }
import ./mail { Delivery }
import ./moves { Client, Step, moves_for }
import ./office { Office }
import ./planner
import ./samples {
  ada, ben, holdings, mail_for, mill, sample_return, small_firm, small_office_on, standings,
}
import ./season { Season, hidden_mail }

test "a day's work is ten hours of preparation, and businesses go first" {
  var office = Office(small_firm())
  office.work_day(mail_for([ben, ada, holdings, mill]))
  expect standings(office) == ["4+2", "4+2", "2+0", "0+0"]
  expect office.filed_count() == 2 and office.today == 1
}

test "personal returns are taken in the order that their papers were complete" {
  var caseload = Caseload()
  for name in ["A", "B", "C", "D", "E"] { _ = caseload.add(sample_return(name, :personal)) }
  var office = Office(caseload)
  office.work_day(mail_for([1, 2, 3, 4]))
  office.work_day(mail_for([0]))

  // The reviewer's five hours run out partway through A, who was last.
  expect standings(office) == ["4+1", "4+2", "4+2", "4+2", "4+2"]

  // A return that's reopened keeps its place ahead of them all.
  office = Office(caseload)
  office.work_day(mail_for([1, 2, 3, 4]))
  office.work_day(mail_for([0]) + [Delivery { id: 1, document: 0, is_correction: true }])
  expect standings(office) == ["4+0", "4+2", "4+2", "4+2", "4+1"]
}

test "help starts two days after it's hired, and can be hired once" {
  var office = Office(small_firm())
  expect office.decide(:hire(:preparer)) and not office.decide(:hire(:preparer))
  office.work_day([])
  expect office.decide(:hire(:assistant))
  expect [1, 2, 3].map(day => prep_hours(office.hires, day)) == [10, 16, 16]
  expect [1, 2, 3].map(day => review_hours(office.hires, day)) == [5, 5, 7]
  expect office.hires.map(hire => hire.wages()) == [90 * 28, 120 * 27]
}

test "nobody is hired who would start after the deadline" {
  var office = small_office_on(april(21))
  expect office.allows(:hire(:preparer))
  office.work_day([])
  expect not office.allows(:hire(:preparer))
}

// The rushed return, then the businesses that it waits for, then theirs.
fn rush_circles(returns: [TaxReturn], rushed: ReturnId?) -> List<List<ReturnId>> {
  var circles = List<List<ReturnId>>(), circle = List<ReturnId>()
  if rushed is some(id) { circle.push(id) }
  while not circle.is_empty() {
    circles.push(circle)
    circle = circle.flat_map(id => returns[id].needs)
  }

  circles
}

// A slow model of a day's work, as README.md gives it under "The work" and "Rushing a return". It
// chooses afresh for every hour, and must share no code with the queues that it checks.
fn worked(take returns: List<TaxReturn>, rushed: ReturnId?, office: Office) -> List<TaxReturn> {
  circles = rush_circles(returns, rushed)
  line = List
    .filled_by(returns.size, id => ReturnId(id))
    .filter(id => returns[id].missing_count() == 0)
    .sorted_by(id => {
      complete_on = returns[id].documents.filter_map(it => it.received_on).max() else 0
      circle = circles.find_last_where(it => it.has(id)).map(at => Int(at)) else -1
      (-circle, returns[id].kind == :personal, complete_on)
    })

  helpers = office.hires.filter(it => it.starts_on <= office.today).map(it => it.help)
  for _ in 0..(if helpers.has(:preparer) { 16 } else { 10 }) {
    id = line.first_where(it => returns[it].is_open() and not returns[it].is_prepared()) else break
    returns[id].prepared += 1
  }

  for _ in 0..(if helpers.has(:assistant) { 7 } else { 5 }) {
    id = line.first_where(it => {
      item = returns[it]
      item.is_open() and item.is_prepared() and item.needs.all(need => returns[need].is_filed())
    }) else break

    edit chosen = returns[id]
    chosen.reviewed += 1
    if chosen.reviewed == chosen.review_hours { chosen.standing = :filed(office.today) }
  }

  returns
}

test "whatever the owner rushes, each day's work and the rush itself are as a slow model has them" (
  seed: u32,
  steps: List<Step>,
  daily: List<Client?>,
) {
  var moves = steps.flat_map(moves_for)
  for chosen in daily + List.filled(25, none) {
    if chosen is some(id) { moves.push(:decide(:rush(id))) }
    moves.push(:end_day)
  }

  var season = Season(seed), rushed: ReturnId? = none
  for move in moves {
    if season.office.is_closed() { break }
    var before = copy season.office
    season.play(move)
    returns = season.office.caseload.returns
    match move {
      :decide(:rush(id)) if returns[id].is_open() => rushed = id
      :decide(:stop_rushing(id)) if rushed == id => rushed = none
      :end_day => {
        _ = planner.carry_out(edit before)
        var opened = copy before.caseload
        mail.open_mail(edit opened, hidden_mail(season, before), before.today)
        expect returns == worked(opened.returns, rushed, before)
      }
      else => {}
    }

    if rushed is some(id) and (not returns[id].is_open() or season.office.is_closed()) {
      rushed = none
    }

    expect season.office.rushed == rushed
  }
}
