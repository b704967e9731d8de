// Putting returns on extension, until April 16 and after it.

import ./calendar { Day, april, the_end }
import ./caseload { Caseload }
import ./moves { Client, Step, id_of, left_alone, moves_for, until }
import ./office { Office }
import ./samples {
  ada, ben, correction_for, holdings, mail_for, mill, sample_return, small_firm, small_office_on,
  wait_until,
}
import ./season { Season }
import ./tax_return { ReturnId, TaxReturn }

test "extensions close a week before the deadline" {
  var office = small_office_on(april(16))
  expect office.decide(:extend([holdings, ada])) and office.extended_count() == 2
  office.work_day([])
  expect not office.decide(:extend([ben]))
}

test "a filed return can't be extended" {
  var office = Office(small_firm())
  office.work_day(mail_for([ben]))
  expect not office.decide(:extend([ada, ben])) and office.extended_count() == 0
}

// The Mill and Holdings are filed, and Ada and Ben have sent nothing. The Mill is corrected on this
// day. Its review takes all of the next one too, so both are open for two mornings.
fn corrected_on(day: Day) -> Office {
  var caseload = Caseload()
  _ = caseload.add(TaxReturn { ..sample_return("Mill", :partnership), review_hours: 11 })
  for item in small_firm().returns[1..] { _ = caseload.add(item) }
  var office = Office(caseload)
  office.work_day(mail_for([mill, holdings]))
  wait_until(edit office, day)
  office.work_day(correction_for(mill))
  office
}

fn extendable(office: Office) -> List<ReturnId> {
  office.caseload.ids_where(id => office.allows(:extend([id])))
}

test "a return that loses its filing from April 16 on can be extended until it's filed again" {
  var office = corrected_on(april(16))
  expect extendable(office) == [mill, holdings]
  office.work_day([])
  expect extendable(office) == [mill, holdings]
  office.work_day([])
  expect extendable(office).is_empty() and office.filed_count() == 2
}

test "a return that lost its filing before April 16 gets no more time, even if it's corrected again" {
  var office = corrected_on(april(15))
  office.work_day(correction_for(mill))
  expect office.open_count() == 4 and extendable(office).is_empty()
}

test "April 23 is the last day to extend a reopened return" {
  var office = corrected_on(april(22))
  expect extendable(office) == [mill, holdings]
  office.work_day([])
  expect extendable(office).is_empty() and extendable(corrected_on(april(23))).is_empty()
}

test "a late extension takes along an owner who was never filed, though she can't be named" {
  var office = corrected_on(april(16))
  for other in [ada, ben, 99] { expect not office.decide(:extend([holdings, other])) }
  expect office == corrected_on(april(16))
  expect office.decide(:extend([holdings]))
  expect office.caseload.returns.map(item => item.is_extended()) == [false, true, true, false]
}

test "in season 52, a request for a reopened return and another is refused whole" {
  var season = left_alone(52, april(19))
  (jonas, dina) = (id_of("Jonas Haddad", season), id_of("Dina Walsh", season))
  expect season.allows(:decide(:extend([jonas]))) and season.office.caseload.returns[dina].is_open()
  season.play(:decide(:extend([jonas, dina])))
  expect season == left_alone(52, april(19))
}

test "a reopened return can be extended from the mail of April 16 to that of April 22" {
  for (seed, day, client, is_allowed) in [
    (1, april(19), "Jonas Joshi", false),
    (37, april(23), "Olga Doyle", true),
    (15, the_end, "Carl Zeller", false),
  ] {
    season = left_alone(u32(seed), day)
    id = id_of(client, season)
    expect season.office.caseload.returns[id].is_open()
    expect season.office.caseload.returns[id].has_lost_review
    expect season.allows(:decide(:extend([id]))) == is_allowed
  }
}

// This goes by what the owner saw each morning, and not by what the returns record.
test "in the last week, a return can be extended just if it's open and has stood filed since April 16" (
  seed: u32,
  early: List<Step>,
  late: List<(Client, Bool)>,
) {
  var season = Season(seed), seen_filed = Set<ReturnId>()
  for move in early.flat_map(moves_for) + until(april(16)) {
    if season.office.today < april(16) { season.play(move) }
  }

  for (chosen, ends_day) in late + List.filled(7, (Client(0), true)) {
    for id, item in season.office.caseload.returns {
      if item.is_filed() { _ = seen_filed.add(id) }
      is_in_time =
        season.office.today == april(16) or (season.office.today < the_end and seen_filed.has(id))
      expect season.allows(:decide(:extend([id]))) == (item.is_open() and is_in_time)
    }

    season.play(if ends_day { :end_day } else { :decide(:extend([chosen])) })
  }
}

test "a morning in the last week has a new return to extend just if that was filed the morning before" (
  seed: u32,
) {
  var season = Season(seed)
  while not season.office.is_closed() {
    before = copy season.office
    season.play(:end_day)
    now = season.office
    reopened = now.caseload.ids_where(
      id => before.caseload.returns[id].is_filed() and now.caseload.returns[id].is_open()
    )
    expect now.has_newly_extendable()
      == (april(19) <= now.today <= april(23) and not reopened.is_empty())
  }
}
