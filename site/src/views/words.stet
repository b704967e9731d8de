// How figures are written.

pub fn whole(number: F64) -> Int {
  number.round().to_int() else panic("a figure isn't a number")
}

pub fn dollars(amount: Int) -> Text {
  if amount < 0 { "−${(-amount).with_commas()}" } else { "${amount.with_commas()}" }
}

// An average is rounded to tens of dollars, since its last digit is only luck.
pub fn rough_dollars(amount: F64) -> Text { dollars(whole(amount / 10.0) * 10) }

pub fn counted(count: Int, noun: Str) -> Text {
  if count == 0 { "no {noun}s" } else { count.with_noun(noun, "{noun}s") }
}

pub fn returns(count: Int) -> Text { counted(count, "return") }

pub fn list(names: [Text]) -> Text {
  last = names.last() else return ""
  if names.size == 1 { last } else { "{names[..names.size - 1].join(", ")} and {last}" }
}

// A change in the average number of returns that are on time.
pub fn gain(count: F64) -> Text {
  tenths = whole(count * 10.0)
  if tenths == 0 { return "no more on time" }
  "{if tenths > 0 { "+" } else { "−" }}{count.abs().to_fixed(1)} on time"
}

pub fn change_in_late(count: F64) -> Text {
  size = count.abs().to_fixed(1)
  if size == "0.0" { return "no change in the number late" }
  "{size} {if count > 0.0 { "more" } else { "fewer" }} late"
}

pub fn change_in_dollars(amount: F64) -> Text {
  size = rough_dollars(amount.abs())
  if size == "$0" { return "no change" }
  "{size} {if amount < 0.0 { "less" } else { "more" }}"
}

// No forecast is certain, so this never says 0% or 100%.
pub fn chance(share: F64) -> Text {
  match whole(share * 100.0) {
    0 => "<1%"
    100 => ">99%"
    else => "{whole(share * 100.0)}%"
  }
}

expect [0.0, 0.006, 0.5, 0.996].map(chance) == ["<1%", "1%", "50%", ">99%"]
expect [1.26, -0.04, -0.3].map(gain) == ["+1.3 on time", "no more on time", "−0.3 on time"]
expect list(["A"]) == "A" and list(["A", "B", "C"]) == "A, B and C"
expect [0, 1, 2].map(returns) == ["no returns", "1 return", "2 returns"]
expect dollars(-2520) == "−$2,520" and rough_dollars(44_016.0) == "$44,020"
