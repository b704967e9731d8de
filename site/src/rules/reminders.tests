// Who can be reminded, and how often.

import ./office { Office }
import ./samples { ada, ben, mail_for, mill, small_firm, wait_until }

test "there are two reminders a day, and a client gets one every three days at most" {
  var office = Office(small_firm())
  expect office.decide(:remind(ada)) and not office.decide(:remind(ada))
  expect office.decide(:remind(ben)) and not office.decide(:remind(mill))
  wait_until(edit office, 2)
  expect office.reminders_left() == 2 and not office.allows(:remind(ada))
  office.work_day([])
  expect office.allows(:remind(ada))
}

test "a client who owes nothing, is on extension or doesn't exist isn't reminded" {
  var office = Office(small_firm())
  office.work_day(mail_for([ada]))
  expect office.decide(:extend([ben]))
  for id in [ada, ben, 99] { expect not office.allows(:remind(id)) }
}
