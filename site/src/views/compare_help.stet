// The ways of booking help side by side, each with a button that books it.
import fields
import icons { Icon }
import extra/data_table
import widgets/dialog
import ../forecast/comparison { Comparison }
import ../forecaster
import ../game
import ../rules/calendar { Day }
import ../rules/plan { Bookings }
import ./dates { ShortDate }
import ./other_tabs
import ./words

type Progress = running | failed | done(Comparison)

pub view CompareHelp(on.close) {
  // These are what the comparison is made from.
  var known = copy game.firm
  var runs = forecaster.runs
  var progress = Progress.running
  live is_current = @known == game.firm and @runs == forecaster.runs

  task compare {
    run while @is_current and @progress is :running

    from_worker = await forecaster.compare_help(copy @known, @runs)
    @progress = if from_worker is some(made) { :done(made) } else { :failed }
  }

  fn compare_again() {
    (@known, @runs, @progress) = (game.firm, forecaster.runs, :running)
  }

  // The figures hold for as long as the office is the same, even if another tab has made a move and
  // undone it. If they don't, the dialog says so itself.
  fn book(bookings: Bookings) {
    other_tabs.catch_up()
    if not @is_current { return }
    game.decide(:replan(:rebook(bookings)))
    on.close()
  }

  <dialog.Dialog class="compare" aria-label="Help compared" on.close={on.close()}>
    <header>
      <h2>"Compare help"</h2>
      <button class="icon ghost" aria-label="Close" autofocus on.click={on.close()}>
        <Icon name={icons.x}/>
      </button>
    </header>
    match @progress {
      _ if not @is_current => <Setback
        why="The season or the number of futures has changed, so this comparison is out of date."
        on.retry={compare_again()}
      />
      :failed => <Setback why="The comparison couldn't be run." on.retry={compare_again()}/>
      :running => <p class="row" role="status">
        <span class="spinner"></span> "Trying each option in {@runs.with_commas()} futures…"
      </p>
      :done(made) => <Options made={made} on.book={book(value)}/>
    }
  </dialog.Dialog>
}

view Setback(why: Str, on.retry) {
  <p class="alert warning" role="alert">
    <span>{why}</span>
    <button class="small" on.click={on.retry()}>"Compare again"</button>
  </p>
}

// `at` is the trial's position in the comparison. An option's helpers all have the one `start`.
data Line { at: Size, is_own: Bool, help: Text, start: Day?, late: F64, fees: F64 }
Line is fields.Fields

fn line_for(made: Comparison, at: Size) -> Line {
  trial = made.trials[at]
  hires = trial.bookings.hires()
  is_own = made.starts_with_own and at == 0
  help = match hires {
    _ if is_own => "Your bookings"
    [] => "No more help"
    [only] => only.help.title
    else => "Both helpers"
  }

  start = if is_own { none } else { hires.first()?.starts_on }
  Line { at, is_own, help, start, late: trial.mean_late, fees: trial.mean_fees }
}

fn Line.label(self) -> Text {
  if @start is some(day) { "{@help} from {calendar.short_date(day)}" } else { @help }
}

view Starts(bookings: Bookings) {
  for at, hire in bookings.hires() key at {
    if at == 0 { {hire.help.title} } else { " and {hire.help.title.lower_ascii()}" }
    " from " <ShortDate day={hire.starts_on}/>
  }
}

view Options(made: Comparison, on.book: Bookings) {
  live columns = [
    data_table.column("help", "Help", sortable: false, cell_class: "wrap"),
    data_table.column("late", "Late", sortable: false),
    data_table.column("fees", "Net fees", sortable: false),
    data_table.actions_column("Booking", width: 64),
  ]
  live lines = List.filled_by(made.trials.size, at => line_for(made, at))
  live table = data_table.table(@lines, line => "{line.at}", @columns)
  live best = @lines[made.best]

  <p class="verdict" role="status">
    <b>
      "Best: {if @best.is_own { "keep " } else { "" }}{@best.help.lower_ascii()}"
      if @best.start is some(day) { " from " <ShortDate day={day}/> }
      "."
    </b>
    " Each option replaces your bookings, and has Chase daily "
    if game.firm.plan.chases_daily { "on" } else { "off" }
    ". It shows the average number late, and the likely fees after wages."
  </p>
  <data_table.Table table={@table} label="Options" class="options" cards={false}>
    view cell(line, field) {
      trial = made.trials[line.at]
      match field {
        "help" => {
          <strong>{line.help}</strong>
          if line.at == made.best { " " <span class="badge success best">"Best"</span> }
          if line.is_own {
            <small><Starts bookings={trial.bookings}/> ", for {words.dollars(trial.wages)}"</small>
          } else if line.start is some(day) {
            <small>"From " <ShortDate day={day}/> ", for {words.dollars(trial.wages)}"</small>
          }
        }
        "late" => "{line.late.to_fixed(1)}"
        "fees" => "{words.rough_dollars(line.fees)}"
        else => if trial.bookings == game.firm.plan.bookings {
          <small>"Current"</small>
        } else {
          <button
            class="small"
            class.primary={line.at == made.best}
            aria-label="Book {line.label()}"
            on.click={on.book(trial.bookings)}
          >
            "Book"
          </button>
        }
      }
    }
  </data_table.Table>
}
