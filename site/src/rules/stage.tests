import ./samples { holdings, mill, push_through, receive_all, small_firm }

test "a return passes through each stage in turn" {
  var caseload = small_firm()
  expect of(caseload, holdings) == :documents
  receive_all(edit caseload, holdings)
  expect of(caseload, holdings) == :preparation
  _ = caseload.prepare(holdings, 4)
  expect of(caseload, holdings) == :held
  push_through(edit caseload, mill)
  expect of(caseload, holdings) == :review and of(caseload, mill) == :filed
  caseload.extend(holdings)
  expect of(caseload, holdings) == :extended
}
