import ./samples { ada, ben, holdings, mill, push_through, receive_all, small_firm }

test "no work is done while a document is missing" {
  var caseload = small_firm()
  caseload.receive(ben, 0, 0)
  expect caseload.prepare(ben, 8) == 0 and caseload.review(ben, 8, 0) == 0
  caseload.receive(ben, 1, 0)
  expect caseload.prepare(ben, 8) == 4
}

test "a return is filed when its review ends, and not before" {
  var caseload = small_firm()
  receive_all(edit caseload, ben)
  expect caseload.prepare(ben, 3) == 3 and caseload.review(ben, 8, 2) == 0
  expect caseload.prepare(ben, 3) == 1 and caseload.review(ben, 1, 3) == 1
  expect caseload.returns[ben].is_open()
  expect caseload.review(ben, 8, 4) == 1
  expect caseload.returns[ben].standing == :filed(4)
}

test "an owner waits for each business above her" {
  var caseload = small_firm()
  for id in [ada, holdings, mill] { push_through(edit caseload, id) }
  expect caseload.returns.map(item => item.is_filed()) == [true, false, false, false]
  for id in [holdings, ada] { push_through(edit caseload, id) }
  expect caseload.returns.map(item => item.is_filed()) == [true, true, true, false]
}

test "a document that comes twice keeps its first date" {
  var caseload = small_firm()
  caseload.receive(ben, 0, 2)
  caseload.receive(ben, 0, 5)
  expect caseload.returns[ben].documents[0].received_on == 2
}
