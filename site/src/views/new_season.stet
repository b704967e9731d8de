// Starting over.
import ../autoplay
import ../game
import ../spotlight
import ./other_tabs
import ./questions

fn clear_the_desk() {
  autoplay.pause()
  spotlight.close()
}

// Replay asks no question, so it mustn't drop a season that the person hasn't seen.
pub fn with_same_clients() {
  if other_tabs.catch_up() == :was_behind {
    other_tabs.say_season_moved_on("it wasn't replayed")
    return
  }

  clear_the_desk()
  game.restart()
}

// A season that's under way would be lost, so this asks first.
pub action with_new_clients() {
  skip if running

  other_tabs.catch_up()
  if game.has_begun and not game.firm.is_closed() {
    detail = "You'll get a new firm with new clients, and this season will be lost."
    is_sure = await questions.confirm(
      "Give up this season?",
      detail: detail,
      accept: "Start over",
      outcome: "no new one was started",
      is_destructive: true,
    )
    if not is_sure { return }
  }

  clear_the_desk()
  game.start(u32(Random.below(1 << 32)))
}
