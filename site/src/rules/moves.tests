// Ways to play a whole season, which the tests share.
import ./calendar { Day, opening_day }
import ./season { Move }

// The moves that only end days, from the morning of `from` to that of `day`.
pub fn until(day: Day, from: Day = opening_day) -> List<Move> {
  List.filled(day - from, Move.end_day)
}

pub const chase_daily = Move.decide(:replan(:chase_daily(true)))
