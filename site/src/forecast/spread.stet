// Sums up how far a forecast's futures differ from each other.
import ../rules/calendar { season_length }
import ./forecast { Forecast }

// Eight futures in ten fall from `low` to `high`, and `middle` is the median.
pub data Spread { low: Int, middle: Int, high: Int }

pub fn of(values: [Int]) -> Spread {
  require not values.is_empty()
  claim result.low <= result.middle <= result.high
  claim values.has(result.low) and values.has(result.middle) and values.has(result.high)

  // A tenth of the values at most lie beyond each end, and the range is no wider than that needs.
  spec tenth_of_them = values.size / 10
  claim values.count(it => it < result.low) <= tenth_of_them < values.count(it => it <= result.low)
  claim values.count(it => it > result.high)
    <= tenth_of_them
    < values.count(it => it >= result.high)
  claim values.count(it => it < result.middle)
    <= values.size / 2
    < values.count(it => it <= result.middle)

  sorted = values.sorted()
  proof rank_in_order(sorted, sorted.size / 2)
  tenth = sorted.size / 10
  Spread {
    low: sorted[tenth],
    middle: sorted[sorted.size / 2],
    high: sorted[sorted.size - 1 - tenth],
  }
}

proof fn rank_in_order(sorted: [Int], at: Int) {
  require 0 <= at < sorted.size
  require every i in 0..sorted.size {
    every j in i..sorted.size { sorted[i] <= sorted[j] }
  }

  claim sorted.count(it => it < sorted[at]) <= at < sorted.count(it => it <= sorted[at])
}

pub fn of_late(made: Forecast) -> Spread { of(made.endings.map(it => it.late)) }

// How many returns stand filed on each morning, from the day of the forecast to the end.
pub fn of_filed(made: Forecast) -> List<Spread> {
  mornings = season_length - made.today + 1
  List.filled_by(mornings, at => of(made.endings.map(it => it.filed_by_morning[at])))
}

// For each number of returns from 0 to all of them, how many futures end with that many filed.
pub fn endings_by_filed(made: Forecast) -> List<Int> {
  var counts = List.filled(made.prospects.size + 1, 0)
  for ending in made.endings {
    counts[ending.filed_by_morning[season_length - made.today]] += 1
  }

  counts
}

expect of([7]) == Spread { low: 7, middle: 7, high: 7 }
expect of([90, 1, 5, 3, 4, 2, 6, 8, 7, 9]) == Spread { low: 2, middle: 6, high: 9 }
