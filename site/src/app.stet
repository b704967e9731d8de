// The console's layout. Each part of it is in views/.
import widgets/dialog
import widgets/toasts
import widgets/tooltips
import ./forecaster
import ./game
import ./spotlight
import ./views/books { Books }
import ./views/client_file { ClientFile }
import ./views/debrief { Debrief }
import ./views/extensions { Extensions, LastCall, SecondChance }
import ./views/guide { Guide }
import ./views/headline { Headline }
import ./views/keyboard
import ./views/reminders { Reminders }
import ./views/staffing { Staffing }
import ./views/top_bar { TopBar }

view Page() {
  <div class.stale={not forecaster.is_current} on.keydown={keyboard.handle(event)}>
    <TopBar/>
    <main>
      <div class="headline">
        if game.is_save_unreadable {
          <p class="alert warning unreadable" role="alert">
            "Your saved season couldn't be read, so this is a new one."
          </p>
        }
        <LastCall/>
        <SecondChance/>
        <Headline/>
      </div>
      <aside aria-label="Decisions">
        if game.hindsight is some(hindsight) {
          <Debrief hindsight={hindsight}/>
        } else {
          <Reminders/>
          <Staffing/>
          <Extensions/>
        }
      </aside>
      <div class="books"><Books/></div>
    </main>
    if spotlight.opened is some(id) { <ClientFile id={id}/> }
    if guide.is_open { <Guide/> }
    <dialog.ConfirmDialog/>
    <toasts.ToastList/>
    <tooltips.Tooltips/>
  </div>
}
