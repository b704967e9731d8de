import ./calendar { april, march }
import ./samples {
  ada, ben, holdings, mail_for, mill, sample_return, small_firm, small_office_on, wait_until,
}

fn standings(office: Office) -> List<Text> {
  office.caseload.returns.map(item => "{item.prepared}+{item.reviewed}")
}

test "a day's work is ten hours of preparation, and businesses go first" {
  var office = Office(small_firm())
  office.work_day(mail_for([ben, ada, holdings, mill]))
  expect standings(office) == ["4+2", "4+2", "2+0", "0+0"]
  expect office.filed_count() == 2 and office.today == 1
}

test "personal returns are taken in the order that their papers were complete" {
  var caseload = Caseload()
  for name in ["A", "B", "C", "D", "E"] { _ = caseload.add(sample_return(name, :personal)) }
  var office = Office(caseload)
  office.work_day(mail_for([1, 2, 3, 4]))
  office.work_day(mail_for([0]))

  // The reviewer's five hours run out partway through A, who was last.
  expect standings(office) == ["4+1", "4+2", "4+2", "4+2", "4+2"]

  // A return that's reopened keeps its place ahead of them all.
  office = Office(caseload)
  office.work_day(mail_for([1, 2, 3, 4]))
  office.work_day(mail_for([0]) + [Delivery { id: 1, document: 0, is_correction: true }])
  expect standings(office) == ["4+0", "4+2", "4+2", "4+2", "4+1"]
}

test "help starts two days after it's hired, and can be hired once" {
  var office = Office(small_firm())
  expect office.decide(:hire(:preparer)) and not office.decide(:hire(:preparer))
  office.work_day([])
  expect office.decide(:hire(:assistant))
  expect [1, 2, 3].map(day => staff.prep_hours(office.hires, day)) == [10, 16, 16]
  expect [1, 2, 3].map(day => staff.review_hours(office.hires, day)) == [5, 5, 7]
  expect office.hires.map(hire => hire.wages()) == [90 * 28, 120 * 27]
}

test "nobody is hired who would start after the deadline" {
  var office = small_office_on(april(21))
  expect office.allows(:hire(:preparer))
  office.work_day([])
  expect not office.allows(:hire(:preparer))
}

test "there are two reminders a day, and a client gets one every three days at most" {
  var office = Office(small_firm())
  expect office.decide(:remind(ada)) and not office.decide(:remind(ada))
  expect office.decide(:remind(ben)) and not office.decide(:remind(mill))
  wait_until(edit office, 2)
  expect office.reminders_left() == 2 and not office.allows(:remind(ada))
  office.work_day([])
  expect office.allows(:remind(ada))
}

test "a client who owes nothing, is on extension or doesn't exist isn't reminded" {
  var office = Office(small_firm())
  office.work_day(mail_for([ada]))
  expect office.decide(:extend([ben]))
  for id in [ada, ben, 99] { expect not office.allows(:remind(id)) }
}

test "extensions close a week before the deadline" {
  var office = small_office_on(april(16))
  expect office.decide(:extend([holdings, ada])) and office.extended_count() == 2
  office.work_day([])
  expect not office.decide(:extend([ben]))
}

test "a filed return can't be extended" {
  var office = Office(small_firm())
  office.work_day(mail_for([ben]))
  expect not office.decide(:extend([ada, ben])) and office.extended_count() == 0
}

fn correction_for(id: ReturnId) -> List<Delivery> {
  [Delivery { id, document: 0, is_correction: true }]
}

// The Mill and Holdings are filed, and Ada and Ben have sent nothing. The Mill is corrected on this
// day. Its review takes all of the next one too, so both are open for two mornings.
fn corrected_on(day: Day) -> Office {
  var caseload = Caseload()
  _ = caseload.add(TaxReturn { ..sample_return("Mill", :partnership), review_hours: 11 })
  for item in small_firm().returns[1..] { _ = caseload.add(item) }
  var office = Office(caseload)
  office.work_day(mail_for([mill, holdings]))
  wait_until(edit office, day)
  office.work_day(correction_for(mill))
  office
}

fn extendable(office: Office) -> List<ReturnId> {
  office.caseload.ids_where(id => office.allows(:extend([id])))
}

test "a return that loses its filing from April 16 on can be extended until it's filed again" {
  var office = corrected_on(april(16))
  expect extendable(office) == [mill, holdings]
  office.work_day([])
  expect extendable(office) == [mill, holdings]
  office.work_day([])
  expect extendable(office).is_empty() and office.filed_count() == 2
}

test "a return that lost its filing before April 16 gets no more time, even if it's corrected again" {
  var office = corrected_on(april(15))
  office.work_day(correction_for(mill))
  expect office.open_count() == 4 and extendable(office).is_empty()
}

test "April 23 is the last day to extend a reopened return" {
  var office = corrected_on(april(22))
  expect extendable(office) == [mill, holdings]
  office.work_day([])
  expect extendable(office).is_empty() and extendable(corrected_on(april(23))).is_empty()
}

test "a late extension takes along an owner who was never filed, though she can't be named" {
  var office = corrected_on(april(16))
  for other in [ada, ben, 99] { expect not office.decide(:extend([holdings, other])) }
  expect office == corrected_on(april(16))
  expect office.decide(:extend([holdings]))
  expect office.caseload.returns.map(item => item.is_extended()) == [false, true, true, false]
}

fn bookable(office: Office) -> List<Day> {
  days = List.filled_by(31, day => Day(day))
  days.filter(day => office.allows(:replan(:book(:assistant, day))))
}

test "help can be booked from two working days ahead through April 23, unless it's hired" {
  var office = small_office_on(march(22))
  expect bookable(office) == List.filled_by(23, at => Day(march(24) + at))
  var staffed = copy office
  expect staffed.decide(:hire(:assistant)) and bookable(staffed).is_empty()
  wait_until(edit office, april(21))
  expect bookable(office) == [april(23)]
  office.work_day([])
  expect bookable(office).is_empty()
}

test "a change of plan that would change nothing isn't a decision" {
  var office = Office(small_firm())
  for change in [PlanChange.chase_daily(true), :book(:preparer, 9), :cancel(:preparer)] {
    expect office.decide(:replan(change)) and not office.decide(:replan(change))
  }
}

test "a set of bookings is refused whole if one of them is too soon" {
  var office = Office(small_firm())
  expect not office.decide(:replan(:rebook(plan.Bookings { preparer: 2, assistant: 1 })))
  expect office == Office(small_firm())
}

test "a rushed return goes ahead of businesses, and the work that's set aside keeps its hours" {
  var office = Office(small_firm())
  office.work_day(mail_for([ben, ada, holdings, mill]))
  expect office.decide(:rush(ben))
  office.work_day(correction_for(mill))
  expect standings(office) == ["4+2", "4+1", "4+0", "4+2"] and office.rushed is none
}

test "only an open return can be rushed, and only the rushed one stopped" {
  var office = Office(small_firm())
  office.work_day(mail_for([mill]))
  expect office.decide(:extend([ada])) and office.decide(:rush(ben))
  for id in [mill, ada, ben, 99] { expect not office.allows(:rush(id)) }
  expect office.decide(:rush(holdings)) and not office.decide(:stop_rushing(ben))
  expect office.rushed == holdings
  expect office.decide(:stop_rushing(holdings)) and office.rushed is none
}

test "a rush ends when its return is extended along with a business, but outlasts other extensions" {
  var office = Office(small_firm())
  expect office.decide(:rush(ada)) and office.decide(:extend([ben])) and office.rushed == ada
  expect office.decide(:extend([mill])) and office.rushed is none
}

test "a rush lasts through April 23, and then nothing is or can be rushed" {
  var office = Office(small_firm())
  expect office.decide(:rush(ben))
  wait_until(edit office, april(23))
  expect office.rushed == ben and office.allows(:rush(ada))
  office.work_day([])
  expect office.rushed is none and not office.allows(:rush(ada))
}

test "a rush takes along the businesses that its return waits for, the farthest first" {
  var caseload = Caseload()
  _ = caseload.add(TaxReturn { ..sample_return("Mill", :partnership), prep_hours: 8 })
  _ = caseload.add(TaxReturn { ..small_firm().returns[holdings], prep_hours: 14 })
  for item in small_firm().returns[ada..] { _ = caseload.add(item) }
  bakery = caseload.add(TaxReturn { ..sample_return("Bakery", :partnership), prep_hours: 20 })
  var office = Office(caseload)
  office.work_day(mail_for([bakery, ben]))
  expect office.decide(:rush(ada))

  // Her preparation goes ahead of the Bakery's while her businesses have sent nothing.
  office.work_day(mail_for([ada]))
  expect standings(office) == ["0+0", "0+0", "4+0", "0+0", "16+0"]
  office.work_day(mail_for([holdings]))
  office.work_day(mail_for([mill]))
  expect standings(office) == ["8+2", "12+0", "4+0", "0+0", "16+0"] and office.rushed == ada
  office.work_day([])
  expect standings(office) == ["8+2", "14+2", "4+2", "4+0", "20+1"] and office.rushed is none
}
