// The season that's being played. It's saved as a seed and the moves so far, and nothing but the
// functions here can change it.
import json { Json }
import storage
import ./rules/calendar { season_length }
import ./rules/office { Decision, Office }
import ./rules/season { Move, replay }

// Everyone's first season is this one.
const first_seed = 22

data Saved { seed: u32, moves: List<Move> }
Saved is Json

live store = storage.slot("season", Saved { seed: first_seed, moves: [] })

pub live seed = @store.value.seed
pub live current = replay(@seed, @store.value.moves)
pub live firm = @current.office

// Another tab may have moved on, so the move is tried on what's saved and not on what's shown.
fn play(move: Move) {
  @store.change(saved => {
    if replay(saved.seed, saved.moves).allows(move) { saved.moves.push(move) }
  })
}

pub fn end_day() { play(:end_day) }

pub fn decide(decision: Decision) { play(:decide(decision)) }

// Only today's decisions can be taken back. A day that has ended has shown what the clients did.
pub live can_undo = @store.value.moves.last() is some(:decide(_))

// The office as it stood before today's decisions.
pub live this_morning = {
  moves = @store.value.moves
  earlier = moves.find_last_where(move => move == :end_day).map(at => at + 1) else 0
  replay(@seed, moves[..earlier]).office
}

pub fn undo() {
  @store.change(saved => {
    if saved.moves.last() is some(:decide(_)) { _ = saved.moves.pop() }
  })
}

pub live has_begun = not @store.value.moves.is_empty()

pub fn start(new_seed: u32) { @store.set(Saved { seed: new_seed, moves: [] }) }

// The office on the opening day, and as it would have ended if the owner had done nothing.
pub data Hindsight { opening: Office, left_alone: Office, filed_left_alone: List<Int> }

// This gives away what the clients had in store, so it's none until the season is over.
pub live hindsight: Hindsight? = if @firm.is_closed() {
  idle = replay(@seed, List.filled(season_length, Move.end_day))
  Hindsight {
    opening: replay(@seed, []).office,
    left_alone: idle.office,
    filed_left_alone: idle.filed_by_morning,
  }
} else {
  none
}
