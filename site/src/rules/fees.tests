import ./samples { ada, ben, mail_for, small_firm }

test "a filed return earns its fee, an extended one 60%, and wages come off" {
  var office = Office(small_firm())
  expect net_fees(office) == 0
  office.work_day(mail_for([ben]))
  expect net_fees(office) == 900
  expect office.decide(:extend([ada])) and net_fees(office) == 900 + 540
  expect office.decide(:hire(:assistant)) and net_fees(office) == 900 + 540 - 27 * 120
}
