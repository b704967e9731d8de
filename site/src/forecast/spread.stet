// Sums up how far a forecast's futures differ from each other.
import ./forecast { Forecast }

// Eight futures in ten fall from `low` to `high`, and `middle` is the median.
pub data Spread { low: Int, middle: Int, high: Int }

pub fn of(values: [Int]) -> Spread {
  require not values.is_empty()
  claim result.low <= result.middle <= result.high

  sorted = values.sorted()
  tenth = sorted.size / 10
  Spread {
    low: sorted[tenth],
    middle: sorted[sorted.size / 2],
    high: sorted[sorted.size - 1 - tenth],
  }
}

pub fn of_late(made: Forecast) -> Spread { of(made.endings.map(it => it.late)) }

expect of([7]) == Spread { low: 7, middle: 7, high: 7 }
expect of([90, 1, 5, 3, 4, 2, 6, 8, 7, 9]) == Spread { low: 2, middle: 6, high: 9 }
