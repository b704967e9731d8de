// Starting over.
import widgets/dialog
import ../autoplay
import ../game
import ../spotlight

fn clear_the_desk() {
  autoplay.pause()
  spotlight.close()
}

pub fn with_same_clients() {
  clear_the_desk()
  game.restart()
}

// A season that's under way would be lost, so this asks first.
pub action with_new_clients() {
  skip if running

  autoplay.pause()
  if game.has_begun and not game.firm.is_closed() {
    detail = "You'll get a new firm with new clients, and this season will be lost."
    is_sure = await dialog.confirm(
      "Give up this season?",
      detail: detail,
      accept: "Start over",
      is_destructive: true,
    )
    if not is_sure { return }
  }

  clear_the_desk()
  game.start(u32(Random.below(1 << 32)))
}
