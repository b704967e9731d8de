// A season as it's saved, which is its seed and the moves so far. The hidden future can be worked
// out from the seed, so that's private, and the page gets only what the functions here give it.
import json { Json }
import ../forecast/forecast { Runs }
import ./calendar { opening_day, season_length }
import ./office { Office }
import ./season { Move, Season, replay }

pub type Playthrough {
  seed: u32,
  moves: List<Move>,
  // The number of futures that was chosen when the opening day ended. Older saves don't have it.
  opening_runs: Runs = 400,
}
  // The clients are never swapped for others, and a day that has ended is never taken back.
  claim every method { @seed == old @seed and @today() >= (old self).today() }
  // Nothing that's done after the opening day changes which forecast that day gave.
  claim every method {
    (old self).today() == opening_day or @opening_runs == old @opening_runs
  }

pub Playthrough is Json

pub spec fn Playthrough.today(self) -> Int {
  min(opening_day + @moves.count(move => move == :end_day), season_length)
}

pub fn Playthrough.new(seed: u32) -> Playthrough { Playthrough { seed, moves: [] } }

// The same clients with the same luck, from the opening day.
pub fn Playthrough.restarted(self) -> Playthrough { Playthrough(@seed) }

pub fn Playthrough.has_begun(self) -> Bool { not @moves.is_empty() }

pub fn Playthrough.current(self) -> Season {
  // It's never a later day than the owner has played to.
  claim result.office.today == @today()

  // Whatever the moves were, the clients have the habits and the luck that they began with.
  claim result.has_future_of(@seed)

  replay(@seed, @moves)
}

// `runs` is the number of futures that's chosen as the move is made.
pub fn Playthrough.play(edit self, move: Move, runs: Runs) {
  claim @moves == if (old self).current().allows(move) { old @moves + [move] } else { old @moves }
  claim if (old self).today() == opening_day and move == :end_day { @opening_runs == runs }

  if not @current().allows(move) { return }
  if move == :end_day and not @moves.has(:end_day) { @opening_runs = runs }
  @moves.push(move)
}

// Only today's decisions can be taken back. A day that has ended has shown what the clients did.
pub fn Playthrough.can_undo(self) -> Bool { @moves.last() is some(:decide(_)) }

pub fn Playthrough.undo(edit self) {
  claim @today() == (old self).today()
  claim match (old @moves).last() {
    some(:decide(decision)) => old @moves == @moves + [Move.decide(decision)]
    else => @moves == old @moves
  }

  if @can_undo() { _ = @moves.pop() }
}

// The office as it stood before today's decisions.
pub fn Playthrough.this_morning(self) -> Office {
  claim result.today == @today()

  earlier = @moves.find_last_where(move => move == :end_day).map(at => at + 1) else 0
  replay(@seed, @moves[..earlier]).office
}

// What the opening day's forecast was made from, and the office as it would have ended if the owner
// had done nothing.
pub data Hindsight {
  opening: Office,
  opening_runs: Runs,
  left_alone: Office,
  filed_left_alone: List<Int>,
}

pub fn Playthrough.hindsight(self) -> Hindsight? {
  // This gives away what the clients had in store, so it's none until the season is over.
  claim (result is none) == (@today() < season_length)
  claim if result is some(seen) {
    seen.opening == Season(@seed).office and seen.opening_runs == @opening_runs
  }

  if not @current().office.is_closed() { return none }
  idle = replay(@seed, List.filled(season_length, Move.end_day))
  Hindsight {
    opening: Season(@seed).office,
    opening_runs: @opening_runs,
    left_alone: idle.office,
    filed_left_alone: idle.filed_by_morning,
  }
}
