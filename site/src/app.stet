// The console's layout. Each part of it is in views/.
import widgets/dialog
import widgets/shortcuts
import widgets/toasts
import widgets/tooltips
import ./forecaster
import ./game
import ./spotlight
import ./views/books { Books }
import ./views/client_file { ClientFile }
import ./views/debrief { Debrief }
import ./views/extensions { Extensions, LastCall, SecondChance }
import ./views/guide { Guide }
import ./views/headline { Headline }
import ./views/reminders { Reminders }
import ./views/staffing { Staffing }
import ./views/top_bar { TopBar }

// A menu's button keeps the focus when it opens, so where a key was pressed doesn't tell. Toasts
// and tooltips are popovers too, but manual ones.
fn is_menu_open() -> Bool {
  not Window.find("[popover=auto]:popover-open", "id").is_empty()
}

view Page() {
  var keys = shortcuts.Listener()
  var is_spelling_a_choice = false

  fn press(key: KeyEvent) {
    is_in_menu = is_menu_open()

    // The space in "S corporation" would close the menu, and leave the rest to the shortcuts.
    if is_in_menu and @is_spelling_a_choice and key.key == " " { key.prevent_default() }
    @is_spelling_a_choice = is_in_menu and key.key != " " and key.key.char_count() == 1

    if key.repeat or is_in_menu { return }
    if @keys.press(key, guide.commands) is some(shortcut) { guide.run(shortcut) }
  }

  <div class.stale={not forecaster.is_current} on.keydown={press(event)}>
    <TopBar/>
    <main>
      <div class="headline">
        if game.is_save_unreadable {
          <p class="alert warning unreadable" role="alert">
            "Your saved season couldn't be read, so this is a new one."
          </p>
        }
        <LastCall/>
        <SecondChance/>
        <Headline/>
      </div>
      <aside aria-label="Decisions">
        if game.hindsight is some(hindsight) {
          <Debrief hindsight={hindsight}/>
        } else {
          <Reminders/>
          <Staffing/>
          <Extensions/>
        }
      </aside>
      <div class="books"><Books/></div>
    </main>
    if spotlight.opened is some(id) { <ClientFile id={id}/> }
    if guide.is_open { <Guide/> }
    <dialog.ConfirmDialog/>
    <toasts.ToastList/>
    <tooltips.Tooltips/>
  </div>
}
