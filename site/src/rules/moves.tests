// Ways to play a whole season, which the tests share.
import ./calendar { Day, opening_day }
import ./plan { Bookings }
import ./season { Move, Season, replay }
import ./staff { Help }
import ./tax_return { ReturnId }

// The moves that only end days, from the morning of `from` to that of `day`.
pub fn until(day: Day, from: Day = opening_day) -> List<Move> {
  List.filled(day - from, Move.end_day)
}

pub const chase_daily = Move.decide(:replan(:chase_daily(true)))

// Most tests play season 7. A first visit opens season 22.
pub const season_7 = Season(7)
pub const season_22 = Season(22)

pub fn id_of(client: Str, within: Season = season_7) -> ReturnId {
  within.office.caseload.returns.find_where(it => it.client == client) else panic("no such client")
}

pub fn left_alone(seed: u32, day: Day) -> Season { replay(seed, until(day)) }

pub type Client = Int where 0 <= it < 48

// What an owner might try next, for tests that generate a season. Much of it will be refused.
pub type Step =
  | remind(Client)
  | extend(Client)
  | hire_preparer
  | hire_assistant
  | chase_daily(Bool)
  | book(Help, Day)
  | cancel(Help)
  | rebook(Bookings)
  | rush(Client)
  | stop_rushing(Client)
  | wait
  | wait_a_week

pub fn moves_for(step: Step) -> List<Move> {
  match step {
    :remind(id) => [:decide(:remind(id))]
    :extend(id) => [:decide(:extend([id]))]
    :hire_preparer => [:decide(:hire(:preparer))]
    :hire_assistant => [:decide(:hire(:assistant))]
    :chase_daily(is_on) => [:decide(:replan(:chase_daily(is_on)))]
    :book(help, start) => [:decide(:replan(:book(help, start)))]
    :cancel(help) => [:decide(:replan(:cancel(help)))]
    :rebook(bookings) => [:decide(:replan(:rebook(bookings)))]
    :rush(id) => [:decide(:rush(id))]
    :stop_rushing(id) => [:decide(:stop_rushing(id))]
    :wait => [:end_day]
    :wait_a_week => List.filled(5, Move.end_day)
  }
}
