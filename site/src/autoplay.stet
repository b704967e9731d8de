// Lets the days run by themselves.
import ./forecaster
import ./game
import ./rules/calendar { last_extension_day }
import ./spotlight

const time_to_look = 900ms

pub var is_playing = false

pub fn toggle() { @is_playing = not @is_playing }
pub fn pause() { @is_playing = false }

// Each day is shown with its own forecast before it ends. Time stands still while a file is open.
task play_a_day {
  run while @is_playing and forecaster.is_current and spotlight.opened is none
  restart on game.firm

  await sleep(time_to_look)
  game.end_day()
}

// However these mornings are reached, Play stops for them.
task stop_for_the_owner {
  restart on game.firm.today

  firm = game.firm
  if firm.today == last_extension_day or firm.has_newly_extendable() or firm.is_closed() { pause() }
}

// Whoever is using another tab has no Pause to press there, and a day can't be taken back.
task give_way_to_other_tabs {
  restart on game.changes_from_other_tabs

  pause()
}
