import ../rules/calendar { april, the_end }
import ../rules/caseload { Caseload }
import ../rules/samples {
  ada, ben, holdings, mail_for, mill, sample_return, small_firm, small_office_on, wait_until,
}
import ../rules/season { Season }
import ../rules/tax_return { TaxReturn }

test "the business that holds up its owners is named first" {
  var office = Office(small_firm())
  office.work_day(mail_for([holdings, ada]))
  expect of(office, 200).reminders.map(it => it.id) == [mill, ben]
}

test "a client who has just been reminded isn't named" {
  var office = Office(small_firm())
  expect office.decide(:remind(mill)) and office.decide(:extend([ada]))
  expect of(office, 200).reminders.map(it => it.id).sorted() == [holdings, ben]
}

test "no reminder that's left out would unblock more than those that are named" {
  office = Season(7).office
  named = of(office, 30).reminders
  expect named.size == 4
  others =
    office.caseload.ids_where(id => office.needs_reminder(id) and named.all(it => it.id != id))
  for hours in unblocking.hours_unblocked(office, others, forecast.imagine_futures(office, 30)) {
    expect named.all(it => it.hours_unblocked >= hours)
  }
}

test "help that has nothing to do gains nothing" {
  var office = Office(small_firm())
  expect office.decide(:extend([mill, ben])) and office.decide(:hire(:assistant))
  expect of(office, 20).hiring == [HiringAdvice { help: :preparer, gain: 0.0 }]
}

test "a finished season has one ending and no advice" {
  outlook = of(small_office_on(the_end), 10)
  expect outlook.forecast.mean_late() == 4.0
    and outlook.reminders.is_empty()
    and outlook.hiring.is_empty()
}

test "a gain is the difference that really making the choice makes to the forecast" {
  office = Season(7).office
  before = of(office, 30)
  var reminded = copy office, staffed = copy office
  expect reminded.decide(:remind(before.reminders[0].id)) and staffed.decide(:hire(:assistant))
  gains =
    [reminded, staffed].map(it => before.forecast.mean_late() - of(it, 30).forecast.mean_late())
  expect gains == [before.reminders[0].gain, before.hiring[1].gain] and gains.all(it => it > 0.0)
}

test "deciding nothing has no effect, however many futures are played" {
  office = small_office_on(april(12))
  for runs in [7, 150] {
    expect effect_since(office, of(office, runs).forecast, runs)
      == Effect { late: 0.0, dollars: 0.0 }
  }
}

test "a rush isn't a plan, and the figure without the plan keeps it" {
  var caseload = Caseload()
  _ = caseload.add(TaxReturn { ..sample_return("Mill", :partnership), prep_hours: 30 })
  rushed = caseload.add(sample_return("Cora", :personal))
  var office = Office(caseload)
  wait_until(edit office, april(22))
  office.work_day(mail_for([mill, rushed]))

  // The Mill can't be finished on the last day, and would keep the preparers from Cora.
  expect of(office, 20).forecast.mean_late() == 2.0
  expect office.decide(:rush(rushed)) and of(office, 20).late_without_plan is none
  expect office.decide(:replan(:chase_daily(true))) and of(office, 20).late_without_plan == 1
}
