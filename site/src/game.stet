// The season that's being played. It's kept in the browser, and nothing but the functions here can
// change it.
import storage
import ./forecaster
import ./rules/office { Decision }
import ./rules/playthrough { Playthrough }
import ./rules/season { Move }

// Everyone's first season is this one.
const first_seed = 22

// This counts the changes that this tab hears of, and those that it finds by reading again.
pub var changes_from_other_tabs = 0

live store =
  storage.slot("season", Playthrough(first_seed), on.outside_change: @changes_from_other_tabs += 1)

pub live current = @store.value.current()
pub live firm = @current.office
pub live this_morning = @store.value.this_morning()
pub live hindsight = @store.value.hindsight()
pub live can_undo = @store.value.can_undo()
pub live has_begun = @store.value.has_begun()
pub live is_save_unreadable = @store.is_unreadable

// A control calls this by way of views/other_tabs.stet, which says when it has to.
pub fn read_again() { @store.read_again() }

// Another tab may have moved on, so the move is tried on what's saved and not on what's shown.
fn play(move: Move) {
  runs = forecaster.runs
  @store.change(saved => saved.play(move, runs))
}

pub fn end_day() { play(:end_day) }

pub fn decide(decision: Decision) { play(:decide(decision)) }

pub fn undo() { @store.change(saved => saved.undo()) }

pub fn start(seed: u32) { @store.set(Playthrough(seed)) }

pub fn restart() { @store.set(@store.value.restarted()) }
