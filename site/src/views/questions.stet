// Asking before a step. The limits in package.stet let no other code ask.
import widgets/dialog
import widgets/toasts
import ../autoplay
import ../game

// A yes is about the season that was shown when the question was asked. If another tab has changed
// that since, this is false, and the person is told the `outcome`, such as "no day was ended".
pub fn confirm(
  title: Str,
  detail: Str,
  accept: Str,
  outcome: Str,
  decline: Str? = none,
  is_destructive: Bool = false,
) -> Bool {
  autoplay.pause()
  changes = game.changes_from_other_tabs
  is_sure = await dialog.confirm(
    title,
    detail: detail,
    accept: accept,
    decline: decline,
    is_destructive: is_destructive,
  )
  is_sure and is_unchanged_since(changes, outcome)
}

// `changes` is what game.changes_from_other_tabs was. This looks for any that the tab has missed.
pub fn is_unchanged_since(changes: Int, outcome: Str) -> Bool {
  game.catch_up()
  if game.changes_from_other_tabs == changes { return true }
  toasts.show("The season moved on, so {outcome}.", kind: :warning)
  false
}
