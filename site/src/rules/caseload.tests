import ./samples { ada, ben, holdings, mill, push_through, receive_all, small_firm }

test "no work is done while a document is missing" {
  var caseload = small_firm()
  caseload.receive(ben, 0, 0)
  expect caseload.prepare(ben, 8) == 0 and caseload.review(ben, 8, 0) == 0
  caseload.receive(ben, 1, 0)
  expect caseload.prepare(ben, 8) == 4
}

test "a return is filed when its review ends, and not before" {
  var caseload = small_firm()
  receive_all(edit caseload, ben)
  expect caseload.prepare(ben, 3) == 3 and caseload.review(ben, 8, 2) == 0
  expect caseload.prepare(ben, 3) == 1 and caseload.review(ben, 1, 3) == 1
  expect caseload.returns[ben].is_open()
  expect caseload.review(ben, 8, 4) == 1
  expect caseload.returns[ben].standing == :filed(4)
}

test "an owner waits for each business above her" {
  var caseload = small_firm()
  for id in [ada, holdings, mill] { push_through(edit caseload, id) }
  expect caseload.returns.map(item => item.is_filed()) == [true, false, false, false]
  for id in [holdings, ada] { push_through(edit caseload, id) }
  expect caseload.returns.map(item => item.is_filed()) == [true, true, true, false]
}

test "a document that comes twice keeps its first date" {
  var caseload = small_firm()
  caseload.receive(ben, 0, 2)
  caseload.receive(ben, 0, 5)
  expect caseload.returns[ben].documents[0].received_on == 2
}

fn all_filed() -> Caseload {
  var caseload = small_firm()
  for id in [mill, holdings, ada, ben] { push_through(edit caseload, id) }
  caseload
}

test "a correction reopens the whole chain below it, and nothing else" {
  var caseload = all_filed()
  caseload.correct(mill, 1, 7)
  expect caseload.returns.map(item => item.is_filed()) == [false, false, false, true]
  expect caseload.returns.map(item => item.has_lost_review) == [true, true, true, false]
  expect caseload.returns.map(item => item.hours_left()) == [2, 2, 2, 0]
  expect caseload.returns[mill].documents[1].corrected_on == 7

  // They have to be reviewed again in order.
  expect caseload.review(ada, 8, 8) == 0
}

test "an owner's correction leaves her businesses filed" {
  var caseload = all_filed()
  caseload.correct(ada, 0, 7)
  expect caseload.returns.map(item => item.is_filed()) == [true, true, false, true]
}

test "a review that's half done starts over after a correction" {
  var caseload = small_firm()
  push_through(edit caseload, mill)
  receive_all(edit caseload, holdings)
  _ = caseload.prepare(holdings, 8)
  _ = caseload.review(holdings, 1, 2)
  caseload.correct(mill, 0, 3)
  expect caseload.returns[holdings].reviewed == 0
  expect not caseload.returns[ada].has_lost_review
}

test "extending a business extends its owners, and stops the work on them" {
  var caseload = small_firm()
  caseload.extend(holdings)
  expect caseload.returns.map(item => item.is_extended()) == [false, true, true, false]
  receive_all(edit caseload, ada)
  expect caseload.prepare(ada, 8) == 0
}

test "a correction doesn't end an extension" {
  var caseload = small_firm()
  push_through(edit caseload, mill)
  caseload.extend(ada)
  caseload.correct(mill, 0, 3)
  expect caseload.returns[ada].is_extended()
}

expect small_firm().dependents(mill) == [holdings, ada]
expect small_firm().dependents(ben).is_empty()
