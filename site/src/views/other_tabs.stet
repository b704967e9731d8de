// Giving way to other tabs. They all share one saved season, and a tab that was frozen may not have
// heard of another's moves. What a control has to do about that depends on what it acts on:
//
// - If its move says all that's meant, it needs nothing. Remind names its client, game.decide tries
//   that on the saved season, and the rules refuse it if it no longer makes sense.
// - If it looks at the season to choose what to do, it calls `catch_up` first, and then looks. That
//   is how End day and New season choose whether to ask, and Compare help whether to book.
// - If it's only meant for the season that's on the screen, as Replay is, it stops when `catch_up`
//   gives `:was_behind`.
// - If it waits for a yes, it asks by questions.confirm, which refuses one that has come too late.
import widgets/toasts
import ../game

pub type CatchUp = was_up_to_date | was_behind

// Brings this tab up to date with the saved season.
pub fn catch_up() -> ignorable CatchUp {
  heard_of = game.changes_from_other_tabs
  game.read_again()
  if game.changes_from_other_tabs == heard_of { :was_up_to_date } else { :was_behind }
}

// Tells the person why their press did nothing. An `outcome` reads like "no day was ended".
pub fn say_season_moved_on(outcome: Str) {
  toasts.show("The season moved on, so {outcome}.", kind: :warning)
}
