import ../rules/calendar { april, the_end }
import ../rules/moves { until }
import ../rules/samples {
  ada, ben, cora, firm_with_cora, holdings, mail_for, mill, small_office_on,
}
import ../rules/season

fn forecast_of(office: Office, runs: Runs) -> Forecast { of(office, imagine_futures(office, runs)) }

fn chance_in(made: Forecast, id: ReturnId) -> F64 { made.chance(id) else panic("it has no chance") }

test "every future is counted once for each return that isn't on extension" {
  var office = small_office_on(april(16))
  expect office.decide(:extend([ben]))
  result = forecast_of(office, 50)
  expect result.prospects.map(it => it.on_time() + it.late()) == [50, 50, 50, 0]
  expect result.chance(ben) is none and result.chance(ada) is not none
  expect result.endings.sum(it => it.late) == result.prospects.sum(it => it.late())
  expect result.endings.all(it => it.filed_by_morning.size == 7)
}

test "an owner's chance is never better than her business's" {
  result = forecast_of(small_office_on(april(12)), 200)
  expect 0.0 < chance_in(result, ada) < chance_in(result, holdings) < chance_in(result, mill) < 1.0
}

test "on the last day, a return's chance is that of both its documents coming" {
  // After 29 silent days Ben is 73% likely to be last-minute and 26% to be slow. So his chance is
  // near .73 × .22² + .26 × .15², or 4.2%.
  expect 0.035 < chance_in(forecast_of(small_office_on(april(23)), 4000), ben) < 0.051
}

test "a late return is put down to the first thing that it's waiting for" {
  var office = small_office_on(april(23))
  office.work_day(mail_for([holdings, ada, ben]))
  holdups = [mill, holdings, ada, ben].map(id => holdup(office.caseload, id))
  expect holdups == [:documents, :business, :business, :preparer]
}

test "an owner of two businesses is held up by the one that isn't filed" {
  var office = Office(firm_with_cora())
  office.work_day(mail_for([mill, cora]))
  expect office.caseload.returns[mill].is_filed() and holdup(office.caseload, cora) == :business
}

test "forecasts come true about as often as they say" {
  set_time_limit(120s)

  // Each fifth of the range of chances has how many returns fell in it, and how far they beat it.
  var counts = [0.0; 5], surplus = [0.0; 5]
  for seed in 0..60 {
    result = forecast_of(season.replay(u32(seed), until(april(5))).office, 20)
    ending = season.replay(u32(seed), until(the_end))
    for id, item in ending.office.caseload.returns {
      fifth = (chance_in(result, id) * 5.0).to_int_clamped(0, 4)
      counts[fifth] += 1.0
      surplus[fifth] += (if item.is_filed() { 1.0 } else { 0.0 }) - chance_in(result, id)
    }
  }

  for fifth in 0..5 {
    expect counts[fifth] > 100.0 and (surplus[fifth] / counts[fifth]).abs() < 0.1
  }
}
