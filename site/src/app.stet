// The console's layout. Each part of it is in views/.
import ./forecaster
import ./views/client_map { ClientMap }
import ./views/headline { Headline }
import ./views/top_bar { TopBar }

view Page() {
  <div class.stale={not forecaster.is_current}>
    <TopBar/>
    <main>
      <Headline/>
      <section class="panel"><ClientMap/></section>
    </main>
  </div>
}
