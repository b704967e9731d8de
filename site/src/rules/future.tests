import ./samples { ada, mail_for, small_firm }

fn all_steady(edit rng: random.Rng) -> Future {
  draw(List.filled(4, [0.0, 1.0, 0.0, 0.0]), edit rng)
}

// How often a delivery of this sort is in the day's mail, over 10,000 futures.
fn frequency(office: Office, is_wanted: fn(Delivery) -> Bool) -> Int {
  var rng = random.new(1), count = 0
  for _ in 0..10_000 {
    count += all_steady(edit rng).mail_for(office).count(is_wanted)
  }

  count
}

test "a steady client's document comes 14% of the time, or 50% after a reminder" {
  var office = Office(small_firm())
  expect 1300 < frequency(office, it => it.id == ada and it.document == 1) < 1500
  expect office.decide(:remind(ada))
  expect 4850 < frequency(office, it => it.id == ada and it.document == 1) < 5150
  expect 1300 < frequency(office, it => it.id == 0 and it.document == 1) < 1500
}

test "only a document that has come is corrected, and a business's more often" {
  var office = Office(small_firm())
  expect frequency(office, it => it.is_correction) == 0
  office.work_day(mail_for([0, ada]))
  expect 160 < frequency(office, it => it.id == 0) < 240
  expect 30 < frequency(office, it => it.id == ada) < 70
}

test "a reminder only adds to the mail" (seed: u32) {
  var rng = random.new(seed)
  future = all_steady(edit rng)
  office = Office(small_firm())
  reminded = future.mail_for(office.supposing_reminder(ada))
  expect future.mail_for(office).all(delivery => reminded.has(delivery))
}

test "corrections keep coming until the deadline, even to a return that's filed" {
  var office = Office(small_firm())
  office.work_day(mail_for([0]))
  expect office.caseload.returns[0].is_filed()
  while not office.is_closed() {
    expect 140 < frequency(office, it => it.is_correction) < 260
    office.work_day([])
  }
}
