// The keyboard's shortcuts, and when they're ignored.
import widgets/shortcuts { Command }
import ../autoplay
import ../game
import ./end_of_day
import ./guide

pub type Shortcut = end_day | play | undo | guide

// The guide lists these.
pub const commands: List<Command<Shortcut>> = [
  Command { id: :end_day, label: "End the day", keys: "e" },
  Command { id: :play, label: "Play or pause", keys: "p" },
  Command { id: :undo, label: "Undo today's last decision", keys: "u" },
  Command { id: :guide, label: "Show this guide", keys: "?" },
]

var listener = shortcuts.Listener()
var is_spelling_a_choice = false

// The page hands this every key but those pressed in a dialog, which never leave it. The listener
// ignores the ones that are typed in a field.
pub fn handle(key: KeyEvent) {
  is_in_menu = is_menu_open()

  // The space in "S corporation" would close the menu, and leave the rest to the shortcuts.
  if is_in_menu and @is_spelling_a_choice and key.key == " " { key.prevent_default() }
  @is_spelling_a_choice = is_in_menu and key.key != " " and key.key.char_count() == 1

  if key.repeat or is_in_menu { return }
  if @listener.press(key, commands) is some(shortcut) { run(shortcut) }
}

// A menu's button keeps the focus when it opens, so where a key was pressed doesn't tell. Toasts
// and tooltips are popovers too, but manual ones.
fn is_menu_open() -> Bool {
  not Window.find("[popover=auto]:popover-open", "id").is_empty()
}

fn run(shortcut: Shortcut) {
  match shortcut {
    :end_day => end_of_day.request()
    :play => if not game.firm.is_closed() { autoplay.toggle() }
    :undo => game.undo()
    :guide => guide.open()
  }
}
