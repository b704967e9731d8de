// Ways to play a whole season, which the tests share.
import ./calendar { Day, opening_day }
import ./season { Move, Season }
import ./tax_return { ReturnId }

// The moves that only end days, from the morning of `from` to that of `day`.
pub fn until(day: Day, from: Day = opening_day) -> List<Move> {
  List.filled(day - from, Move.end_day)
}

pub const chase_daily = Move.decide(:replan(:chase_daily(true)))

// Most tests play season 7. A first visit opens season 22.
pub const season_7 = Season(7)
pub const season_22 = Season(22)

pub fn id_of(client: Str, within: Season = season_7) -> ReturnId {
  within.office.caseload.returns.find_where(it => it.client == client) else panic("no such client")
}
