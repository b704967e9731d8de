import random
import ../rules/calendar { april, march, the_end }
import ../rules/samples {
  ada, ben, cora, firm_with_cora, holdings, mail_for, mill, small_firm, small_office_on,
}

test "a business's documents unblock its own work and its owners' reviews" {
  office = Office(small_firm())
  expect workable_hours(office, [false, true, true, false]) == 4 + 4
  expect workable_hours(office, [true, true, true, false]) == 6 + 6 + 6
  expect workable_hours(office, [true, false, true, true]) == 6 + 4 + 6
}

test "an owner's review waits for the documents of both her businesses" {
  office = Office(firm_with_cora())
  expect workable_hours(office, [true, false, false, false, true]) == 6 + 4
  expect workable_hours(office, [true, true, false, false, true]) == 6 + 6 + 6
}

test "work that's done isn't counted" {
  var office = Office(firm_with_cora())
  office.work_day(mail_for([mill, holdings, ada, ben, cora]))

  // Of the 30 hours, ten of preparation and four of review were done on the first day.
  expect workable_hours(office, [true; 5]) == 16

  // The second day prepares the rest, and leaves Cora with an hour of her review to go.
  office.work_day([])
  expect workable_hours(office, [true; 5]) == 1
}

test "work on extension isn't counted" {
  var office = Office(small_firm())
  expect office.decide(:extend([ada]))
  expect workable_hours(office, [true, true, true, false]) == 6 + 6
}

test "a reminder is worth the work behind it, times the difference that it makes" {
  var office = Office(small_firm())
  office.work_day(mail_for([holdings, ada]))
  var rng = random.new(3), futures = List<Future>()
  for _ in 0..4000 {
    futures.push(future.draw(List.filled(4, [0.0, 1.0, 0.0, 0.0]), edit rng))
  }

  // A steady client sends both documents in a week with chance (1 - .86⁵)² = .280, and after a
  // reminder with (1 - .5³ × .86²)² = .824. The Mill holds up 10 hours, and Ben 6.
  hours = hours_unblocked(office, [mill, ben], futures)
  expect (hours[0] - 5.44).abs() < 0.2 and (hours[1] - 3.26).abs() < 0.12
}

test "the week that a reminder is judged by goes as it would if it were played" (seed: u32) {
  var rng = random.new(seed)
  imagined = future.draw(List.filled(4, [0.25, 0.25, 0.25, 0.25]), edit rng)
  for start in [march(15), april(14), april(19), april(20), april(23)] {
    var office = small_office_on(start)
    expect office.decide(:remind(ada))
    var played = copy office
    for _ in 0..min(5, the_end - start) { played.work_day(imagined.mail_for(played)) }
    for id, item in played.caseload.returns {
      expect completes_this_week(office, id, imagined) == item.has_documents()
    }
  }
}
