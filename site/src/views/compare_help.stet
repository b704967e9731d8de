// The ways of booking help side by side, each with a button that books it.
import fields
import icons { Icon }
import extra/data_table
import widgets/dialog
import ../forecast/comparison { Choice, Comparison, Trial }
import ../forecaster
import ../game
import ../rules/calendar
import ../rules/plan { Bookings }
import ./bookings { Starts }
import ./dates { ShortDate }
import ./other_tabs
import ./words

type Progress = running | failed | done(Comparison)

pub view CompareHelp(on.close) {
  // These are what the comparison is made from.
  var known = copy game.firm
  var runs = forecaster.runs
  var progress = Progress.running
  live is_current = @known == game.firm and @runs == forecaster.runs

  task compare {
    run while @is_current and @progress is :running

    from_worker = await forecaster.compare_help(copy @known, @runs)
    @progress = if from_worker is some(made) { :done(made) } else { :failed }
  }

  fn compare_again() {
    (@known, @runs, @progress) = (game.firm, forecaster.runs, :running)
  }

  // The figures hold for as long as the office is the same, even if another tab has made a move and
  // undone it. If they don't, the dialog says so itself.
  fn book(bookings: Bookings) {
    other_tabs.catch_up()
    if not @is_current { return }
    game.decide(:replan(:rebook(bookings)))
    on.close()
  }

  <dialog.Dialog class="compare" aria-label="Help compared" on.close={on.close()}>
    <header>
      <h2>"Compare help"</h2>
      <button class="icon ghost" aria-label="Close" autofocus on.click={on.close()}>
        <Icon name={icons.x}/>
      </button>
    </header>
    match @progress {
      _ if not @is_current => <Setback
        why="The season or the number of futures has changed, so this comparison is out of date."
        on.retry={compare_again()}
      />
      :failed => <Setback why="The comparison couldn't be run." on.retry={compare_again()}/>
      :running => <p class="row" role="status">
        <span class="spinner"></span> "Trying each option in {@runs.with_commas()} futures…"
      </p>
      :done(made) => <Options made={made} on.book={book(value)}/>
    }
  </dialog.Dialog>
}

view Setback(why: Str, on.retry) {
  <p class="alert warning" role="alert">
    <span>{why}</span>
    <button class="small" on.click={on.retry()}>"Compare again"</button>
  </p>
}

fn name(choice: Choice) -> Text {
  match choice {
    :no_more_help => "No more help"
    :one(help, _) => help.title
    :both(_) => "Both helpers"
    :keep(_) => "Your bookings"
  }
}

fn book_label(choice: Choice) -> Text {
  match choice {
    :one(_, start) | :both(start) => "Book {name(choice)} from {calendar.short_date(start)}"
    else => "Book {name(choice)}"
  }
}

view Verdict(best: Choice) {
  match best {
    :no_more_help => "Best: no more help."
    :one(help, start) => {
      "Best: {help.title.lower_ascii()} from " <ShortDate day={start}/> "."
    }
    :both(start) => {
      "Best: both helpers from " <ShortDate day={start}/> "."
    }
    :keep(_) => "Best: keep your bookings."
  }
}

view Terms(trial: Trial) {
  wages = words.dollars(trial.wages)

  match trial.choice {
    :no_more_help => {}
    :one(_, start) | :both(start) => <small>"From " <ShortDate day={start}/> ", for {wages}"</small>
    :keep(bookings) => <small>
      <Starts bookings={bookings} setting={:caption}/> ", for {wages}"
    </small>
  }
}

// `at` is the trial's position in the comparison.
data Line { at: Size, help: Text, late: F64, fees: F64 }
Line is fields.Fields

fn line_for(made: Comparison, at: Size) -> Line {
  trial = made.trials[at]
  Line { at, help: name(trial.choice), late: trial.mean_late, fees: trial.mean_fees }
}

view Options(made: Comparison, on.book: Bookings) {
  live columns = [
    data_table.column("help", "Help", sortable: false, cell_class: "wrap"),
    data_table.column("late", "Late", sortable: false),
    data_table.column("fees", "Net fees", sortable: false),
    data_table.actions_column("Booking", width: 64),
  ]
  live lines = List.filled_by(made.trials.size, at => line_for(made, at))
  live table = data_table.table(@lines, line => "{line.at}", @columns)

  <p class="verdict" role="status">
    <b><Verdict best={made.trials[made.best].choice}/></b>
    " Each option replaces your bookings, and has Chase daily "
    if game.firm.plan.chases_daily { "on" } else { "off" }
    ". It shows the average number late, and the likely fees after wages."
  </p>
  <data_table.Table table={@table} label="Options" class="options" cards={false}>
    view cell(line, field) {
      trial = made.trials[line.at]
      match field {
        "help" => {
          <strong>{line.help}</strong>
          if line.at == made.best { " " <span class="badge success best">"Best"</span> }
          <Terms trial={trial}/>
        }
        "late" => "{line.late.to_fixed(1)}"
        "fees" => "{words.rough_dollars(line.fees)}"
        else => if line.at == made.current {
          <small>"Current"</small>
        } else {
          <button
            class="small"
            class.primary={line.at == made.best}
            aria-label={book_label(trial.choice)}
            on.click={on.book(trial.bookings)}
          >
            "Book"
          </button>
        }
      }
    }
  </data_table.Table>
}
