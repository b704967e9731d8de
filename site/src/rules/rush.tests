// Rushing a return. The slow model of a day's work, in staff.tests, covers rushes too.

import ./calendar { april, march, the_end }
import ./caseload { Caseload }
import ./moves { Client, Step, chase_daily, id_of, left_alone, moves_for, until }
import ./office { Office }
import ./samples {
  ada, ben, correction_for, holdings, mail_for, mill, push_through, sample_return, small_firm,
  standings, wait_until,
}
import ./season { Season, replay }
import ./staff
import ./tax_return { ReturnId, TaxReturn }

test "a rushed return goes ahead of businesses, and the work that's set aside keeps its hours" {
  var office = Office(small_firm())
  office.work_day(mail_for([ben, ada, holdings, mill]))
  expect office.decide(:rush(ben))
  office.work_day(correction_for(mill))
  expect standings(office) == ["4+2", "4+1", "4+0", "4+2"] and office.rushed is none
}

test "only an open return can be rushed, and only the rushed one stopped" {
  var office = Office(small_firm())
  office.work_day(mail_for([mill]))
  expect office.decide(:extend([ada])) and office.decide(:rush(ben))
  for id in [mill, ada, ben, 99] { expect not office.allows(:rush(id)) }
  expect office.decide(:rush(holdings)) and not office.decide(:stop_rushing(ben))
  expect office.rushed == holdings
  expect office.decide(:stop_rushing(holdings)) and office.rushed is none
}

test "a rush ends when its return is extended along with a business, but outlasts other extensions" {
  var office = Office(small_firm())
  expect office.decide(:rush(ada)) and office.decide(:extend([ben])) and office.rushed == ada
  expect office.decide(:extend([mill])) and office.rushed is none
}

test "a rush lasts through April 23, and then nothing is or can be rushed" {
  var office = Office(small_firm())
  expect office.decide(:rush(ben))
  wait_until(edit office, april(23))
  expect office.rushed == ben and office.allows(:rush(ada))
  office.work_day([])
  expect office.rushed is none and not office.allows(:rush(ada))
}

test "a rush takes along the businesses that its return waits for, the farthest first" {
  var caseload = Caseload()
  _ = caseload.add(TaxReturn { ..sample_return("Mill", :partnership), prep_hours: 8 })
  _ = caseload.add(TaxReturn { ..small_firm().returns[holdings], prep_hours: 14 })
  for item in small_firm().returns[ada..] { _ = caseload.add(item) }
  bakery = caseload.add(TaxReturn { ..sample_return("Bakery", :partnership), prep_hours: 20 })
  var office = Office(caseload)
  office.work_day(mail_for([bakery, ben]))
  expect office.decide(:rush(ada))

  // Her preparation goes ahead of the Bakery's while her businesses have sent nothing.
  office.work_day(mail_for([ada]))
  expect standings(office) == ["0+0", "0+0", "4+0", "0+0", "16+0"]
  office.work_day(mail_for([holdings]))
  office.work_day(mail_for([mill]))
  expect standings(office) == ["8+2", "12+0", "4+0", "0+0", "16+0"] and office.rushed == ada
  office.work_day([])
  expect standings(office) == ["8+2", "14+2", "4+2", "4+0", "20+1"] and office.rushed is none
}

test "the businesses that are said to go along are the open ones above the rushed return" {
  var caseload = small_firm()
  expect staff.taken_along(caseload, ada) == [mill, holdings]
  expect staff.taken_along(caseload, mill).is_empty()
    and staff.taken_along(caseload, ben).is_empty()
  push_through(edit caseload, mill)
  expect staff.taken_along(caseload, ada) == [holdings]
}

fn Season.rush(edit self, client: Str) { @play(:decide(:rush(id_of(client, self)))) }

fn Season.return_of(self, client: Str) -> TaxReturn {
  @office.caseload.returns[id_of(client, self)]
}

fn Season.work_on(self, client: Str) -> Text {
  item = @return_of(client)
  "{item.prepared} of {item.prep_hours}, {item.reviewed} of {item.review_hours}"
}

test "Faye Okafor, rushed on March 22, is filed that day in place of Fern & Flint" {
  expect left_alone(22, march(23)).return_of("Fern & Flint").is_filed()
  var season = Season(22)
  season.rush("Faye Okafor")
  season.play(:end_day)
  expect season.return_of("Faye Okafor").standing == :filed(march(22))
    and season.office.rushed is none
  expect season.work_on("Fern & Flint") == "14 of 14, 3 of 4"
}

test "rushing Priya Lindt takes the rush from Faye Okafor" {
  var season = Season(22)
  season.rush("Faye Okafor")
  season.rush("Priya Lindt")
  season.play(:end_day)
  expect season.return_of("Priya Lindt").standing == :filed(march(22))
  expect season.work_on("Faye Okafor") == "2 of 4, 0 of 2"
}

test "Granite Vets, rushed on March 24, sets Kestrel Print aside until it's filed or the rush stops" {
  var season = replay(22, [chase_daily] + until(march(24)))
  season.rush("Granite Vets")
  season.play(:end_day)
  granite = id_of("Granite Vets", season)
  expect season.office.rushed == granite and season.work_on("Granite Vets") == "10 of 15, 0 of 4"
  expect season.work_on("Kestrel Print") == "10 of 13, 0 of 4"

  var stopped = copy season
  season.play(:end_day)
  expect season.return_of("Granite Vets").standing == :filed(march(25))
  stopped.play(:decide(:stop_rushing(granite)))
  stopped.play(:end_day)
  expect stopped.work_on("Granite Vets") == "15 of 15, 0 of 4"
  expect stopped.work_on("Kestrel Print") == "13 of 13, 1 of 4"
}

test "in season 2, Priya Joshi's rush doesn't come back when a correction reopens her return" {
  var season = left_alone(2, march(24))
  season.rush("Priya Joshi")
  season.play(:end_day)
  expect season.return_of("Priya Joshi").standing == :filed(march(24))
  for _ in 0..2 { season.play(:end_day) }
  priya = season.return_of("Priya Joshi")
  expect priya.is_open() and priya.unfiled_on == march(26) and season.office.rushed is none
  expect (priya.reviewed, priya.review_hours) == (1, 3)
}

// The day on which a return is next filed if the owner only ends days, or else `the_end`.
fn next_filed(take season: Season, id: ReturnId) -> Int {
  while not season.office.is_closed() {
    season.play(:end_day)
    if season.office.caseload.returns[id].standing is :filed(day) { return day }
  }

  the_end
}

// If he went ahead of his own business, he wouldn't be filed until April 8.
test "in season 2, rushing Tariq Reyes on April 5 files him on April 6 and not April 7" {
  var season = left_alone(2, april(5))
  tariq = id_of("Tariq Reyes", season)
  expect next_filed(season, tariq) == april(7)
  season.rush("Tariq Reyes")
  expect next_filed(season, tariq) == april(6)
}

test "a rush never files its return later than no rush would, or than rushing its business would" (
  seed: u32,
  steps: List<Step>,
  id: Client,
) {
  var calm = replay(seed, steps.flat_map(moves_for))
  if calm.office.rushed is some(other) { calm.play(:decide(:stop_rushing(other))) }
  var rushed = copy calm
  rushed.play(:decide(:rush(id)))
  soonest = next_filed(rushed, id)
  expect soonest <= next_filed(calm, id)
  if calm.office.caseload.returns[id].needs is [business] {
    calm.play(:decide(:rush(business)))
    expect soonest <= next_filed(calm, id)
  }
}
