// Asking before a step. The limits in package.stet let no other code ask.
import widgets/dialog
import ../autoplay
import ../game
import ./other_tabs

// A yes is about the season that was shown when the question was asked. If another tab has changed
// that since, this is false, and the person is told the `outcome`, such as "no day was ended".
pub fn confirm(
  title: Str,
  detail: Str,
  accept: Str,
  outcome: Str,
  decline: Str? = none,
  is_destructive: Bool = false,
) -> Bool {
  autoplay.pause()
  changes_when_asked = game.changes_from_other_tabs
  is_sure = await dialog.confirm(
    title,
    detail: detail,
    accept: accept,
    decline: decline,
    is_destructive: is_destructive,
  )
  if not is_sure { return false }

  // Going by the count refuses even a change that was then undone.
  other_tabs.catch_up()
  if game.changes_from_other_tabs == changes_when_asked { return true }
  other_tabs.say_season_moved_on(outcome)
  false
}
