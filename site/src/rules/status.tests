import ./calendar { april, the_end }
import ./samples {
  ada, ben, correction_for, holdings, mail_for, mill, push_through, receive_all, small_firm,
  small_office_on, wait_until,
}

test "a return passes through each stage in turn" {
  var caseload = small_firm()
  expect stage_of(caseload, holdings) == :documents
  receive_all(edit caseload, holdings)
  expect stage_of(caseload, holdings) == :preparation
  _ = caseload.prepare(holdings, 4)
  expect stage_of(caseload, holdings) == :held
  push_through(edit caseload, mill)
  expect stage_of(caseload, holdings) == :review and stage_of(caseload, mill) == :filed
  caseload.extend(holdings)
  expect stage_of(caseload, holdings) == :extended
}

test "an open return is due through April 23, and late after it" {
  var office = small_office_on(april(16))
  expect office.decide(:extend([ada]))
  office.work_day(mail_for([ben]))
  for (day, unfinished) in [(april(23), Timing.due), (the_end, Timing.late)] {
    wait_until(edit office, day)
    expect [mill, ada, ben].map(id => of(office, id).timing)
      == [unfinished, :extended, :filed(april(16))]
  }
}

test "a return is only called reopened while it's open" {
  var office = Office(small_firm())
  office.work_day(mail_for([mill, holdings]))
  office.work_day(mail_for([ada, ben]))

  // The reviewer has time to file the Mill and Holdings again, but neither Ada nor Ben.
  office.work_day(correction_for(mill) + correction_for(ben))
  expect [mill, ada, ben].map(id => of(office, id).is_reopened) == [false, true, true]
  expect office.decide(:extend([ada])) and not of(office, ada).is_reopened
}
