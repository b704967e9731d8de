// Ending the day by hand, with the button or the key.
import ../game
import ../rules/calendar { last_extension_day }
import ./other_tabs
import ./questions
import ./words

// A day can't be taken back, so the one that closes extensions is asked about first.
pub action request() {
  skip if running

  other_tabs.catch_up()
  if game.firm.today == last_extension_day and game.firm.open_count() > 0 {
    is_sure = await questions.confirm(
      "End the last day for extensions?",
      detail: "Extensions will close, with {words.returns(game.firm.open_count())} still open. "
        + "After today you can only extend a filed return that a correction reopens.",
      accept: "End the day",
      outcome: "no day was ended",
      decline: "Not yet",
      is_destructive: true,
    )
    if not is_sure { return }
  }

  game.end_day()
}
