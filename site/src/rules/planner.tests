import ./calendar { march, the_end }
import ./fees
import ./moves { Step, chase_daily, moves_for, until }
import ./samples { ada, ben, cora, firm_with_cora, holdings, mail_for, mill, small_firm }
import ./season { Season, replay }

test "an owner of two businesses is counted once, and one who's on extension not at all" {
  var caseload = firm_with_cora()
  expect [mill, holdings, ada, ben, cora].map(id => hours_held_up(caseload, id))
    == [12, 10, 6, 6, 6]
  caseload.extend(ada)
  expect [mill, holdings].map(id => hours_held_up(caseload, id)) == [10, 8]
}

fn chasing() -> Office {
  var office = Office(small_firm())
  expect office.decide(:replan(:chase_daily(true)))
  office
}

test "the plan goes down the clients who owe documents, and comes back to each after three days" {
  var office = chasing()
  expect carry_out(edit office) == [:remind(mill), :remind(holdings)]
  office.work_day(mail_for([holdings, ada]))
  expect carry_out(edit office) == [:remind(ben)]
  office.work_day([])
  expect carry_out(edit office).is_empty()
  office.work_day([])
  expect carry_out(edit office) == [:remind(mill)]
}

test "the plan adds nothing to a day on which the advice supposes a third reminder" {
  var office = chasing().supposing_reminder(ada).supposing_reminder(ben).supposing_reminder(mill)
  expect carry_out(edit office).is_empty()
}

test "help that's booked for the earliest day is hired that same evening" {
  var office = Office(small_firm())
  expect office.decide(:replan(:book(:assistant, 2)))
    and office.decide(:replan(:book(:preparer, 3)))
  expect carry_out(edit office) == [:hire(:assistant)]
  office.work_day([])
  expect carry_out(edit office) == [:hire(:preparer)]
  expect office.hires.map(hire => hire.starts_on) == [2, 3] and office.plan.is_empty()
}

fn chased_on(day: Int, season: Season) -> List<Text> {
  season.journal.filter(it => it.day == day and it.is_by_plan).filter_map(entry => {
    :reminded(id) = entry.event else return none
    some(Text(season.office.caseload.returns[id].client))
  })
}

test "season 22, chased daily, ends with 40 on time" {
  season = replay(22, [chase_daily] + until(the_end))
  expect [22, 23, 24, 25].map(date => chased_on(march(date), season).join(", ")) == [
    "Kestrel Print, Granite Vets",
    "Alder Mill, Juniper Bakery",
    "Orchard Realty, Maple Row Cafe",
    "Northside Tile, Dina Gupta",
  ]
  ended = season.office
  expect (ended.filed_count(), ended.open_count(), fees.net_fees(ended)) == (40, 8, 55_050)
}

fn depends_on(caseload: Caseload, id: ReturnId, source: ReturnId) -> Bool {
  caseload.returns[id].needs.any(need => need == source or depends_on(caseload, need, source))
}

// A slow model of Chase daily, as README.md gives it under "The plan". It must share no code with
// the ranking that it checks.
fn due_a_reminder(office: Office) -> List<Text> {
  if not office.plan.chases_daily { return [] }
  returns = office.caseload.returns
  var ranked = List<(Int, Text, Text)>()
  for source, item in returns {
    if not office.allows(:remind(source)) { continue }
    waiting = office.caseload.ids_where(
      id => returns[id].is_open() and depends_on(office.caseload, id, source)
    )
    hours = waiting.sum(id => Int(returns[id].review_hours)) + item.prep_hours + item.review_hours
    ranked.push((-hours, item.client.lower_ascii(), item.client))
  }

  ranked.sorted()[..min(office.reminders_left(), ranked.size)].map(it => it.2)
}

test "whatever the owner does, the plan reminds those whom a slow model picks" (
  seed: u32,
  steps: List<Step>,
) {
  var season = Season(seed)
  for move in [chase_daily] + steps.flat_map(moves_for) + until(the_end) {
    before = copy season.office
    season.play(move)
    if move == :end_day {
      expect chased_on(before.today, season) == due_a_reminder(before)
    }
  }
}
