// A change is one average less another, so it can fall a hair to either side of where it's rounded.
fn change(before: Int, after: Int, runs: Int) -> F64 {
  F64(after) / F64(runs) - F64(before) / F64(runs)
}

// The words have to give a figure that isn't zero, has the change's sign and is within half a
// `unit` of it. Only a change of half a unit or less may go without one.
fn expect_true_to(amount: F64, said: Text, unit: F64, nothing: Str) {
  half = unit * 0.500001
  if said == nothing {
    expect amount.abs() <= half
    return
  }

  digits = said.bytes.filter(it => it.is_digit() or it == '.').utf8_lossy()
  size = digits.to_float() else panic("\"{said}\" has no figure")
  is_down = said.contains("fewer") or said.contains("less") or said.contains("−")
  expect size > 0.0 and ((if is_down { -size } else { size }) - amount).abs() <= half
}

test "a change in the number late or on time is never put as 0.0" {
  runs = each(100, 400, 2000)
  for before in 0..=runs / 4 {
    for after in 0..=runs / 4 {
      count = change(before, after, runs)
      expect_true_to(count, change_in_late(count), 0.1, "no change in the number late")
      expect_true_to(count, gain(count), 0.1, "no more on time")
    }
  }
}

test "a change in fees is never put as $0" {
  for cents in -3000..=3000 {
    amount = change(5_000_000, 5_000_000 + cents, 100)
    expect_true_to(amount, change_in_dollars(amount), 10.0, "no change")
  }
}
