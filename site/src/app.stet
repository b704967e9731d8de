// The console's layout. Each part of it is in views/.
import widgets/dialog
import widgets/toasts
import ./forecaster
import ./views/client_map { ClientMap }
import ./views/extensions { Extensions }
import ./views/headline { Headline }
import ./views/reminders { Reminders }
import ./views/staffing { Staffing }
import ./views/top_bar { TopBar }

view Page() {
  <div class.stale={not forecaster.is_current}>
    <TopBar/>
    <main>
      <div class="headline"><Headline/></div>
      <aside aria-label="Decisions">
        <Reminders/>
        <Staffing/>
        <Extensions/>
      </aside>
      <section class="panel books"><ClientMap/></section>
    </main>
    <dialog.ConfirmDialog/>
    <toasts.ToastList/>
  </div>
}
