import ./samples { ada, ben, cora, firm_with_cora, holdings, mail_for, mill, small_firm }

test "an owner of two businesses is counted once, and one who's on extension not at all" {
  var caseload = firm_with_cora()
  expect [mill, holdings, ada, ben, cora].map(id => hours_held_up(caseload, id))
    == [12, 10, 6, 6, 6]
  caseload.extend(ada)
  expect [mill, holdings].map(id => hours_held_up(caseload, id)) == [10, 8]
}

fn chasing() -> Office {
  var office = Office(small_firm())
  expect office.decide(:replan(:chase_daily(true)))
  office
}

test "the plan goes down the clients who owe documents, and comes back to each after three days" {
  var office = chasing()
  expect carry_out(edit office) == [:remind(mill), :remind(holdings)]
  office.work_day(mail_for([holdings, ada]))
  expect carry_out(edit office) == [:remind(ben)]
  office.work_day([])
  expect carry_out(edit office).is_empty()
  office.work_day([])
  expect carry_out(edit office) == [:remind(mill)]
}

test "the plan adds nothing to a day on which the advice supposes a third reminder" {
  var office = chasing().supposing_reminder(ada).supposing_reminder(ben).supposing_reminder(mill)
  expect carry_out(edit office).is_empty()
}

test "help that's booked for the earliest day is hired that same evening" {
  var office = Office(small_firm())
  expect office.decide(:replan(:book(:assistant, 2)))
    and office.decide(:replan(:book(:preparer, 3)))
  expect carry_out(edit office) == [:hire(:assistant)]
  office.work_day([])
  expect carry_out(edit office) == [:hire(:preparer)]
  expect office.hires.map(hire => hire.starts_on) == [2, 3] and office.plan.is_empty()
}
