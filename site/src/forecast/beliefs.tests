import ../rules/samples { ada, ben, mail_for, small_firm }

fn percents(office: Office, id: ReturnId) -> List<Text> {
  habit_odds(office, id).map(odds => (odds * 100.0).to_fixed(0))
}

test "before any mail has come, last year is all there is to go on" {
  expect percents(Office(small_firm()), ada) == ["15", "60", "15", "10"]
}

test "sending both documents on the first day looks prompt" {
  var office = Office(small_firm())
  office.work_day(mail_for([ada]))

  // The weights are .15 × .28², .6 × .14², .15 × .07² and .1 × .03².
  expect percents(office, ada) == ["48", "48", "3", "0"]
}

test "silence looks worse after a reminder" {
  var office = Office(small_firm())
  expect office.decide(:remind(ada))
  for _ in 0..3 { office.work_day([]) }

  // Each has had two documents stay away for three days, so each weight has a sixth power in it.
  expect percents(office, ben) == ["5", "55", "22", "19"]
  expect percents(office, ada) == ["1", "27", "20", "52"]
}
