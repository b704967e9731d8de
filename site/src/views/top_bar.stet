// Today's date, the days that are left, and the buttons that move time on.
import icons { Icon }
import ../autoplay
import ../game
import ../rules/calendar { Day, deadline, last_extension_day, season_length }
import ./clicks
import ./dates { LongDate, ShortDate }
import ./end_of_day
import ./guide
import ./new_season

pub view TopBar() {
  live play_label = if autoplay.is_playing { "Pause" } else { "Play" }

  <header class="dark">
    <div class="title">
      <h1>"Tax Season Deadline Forecast"</h1>
      <p class="today">
        if game.firm.is_closed() {
          "The deadline has passed"
        } else {
          <LongDate day={game.firm.today}/>
        }
      </p>
    </div>
    <DayStrip today={game.firm.today}/>
    <div class="buttons">
      <button class="ghost icon" aria-label="Guide" data-tip="How it works" on.click={guide.open()}>
        <Icon name={icons.circle_question_mark}/>
      </button>
      <button
        class="ghost icon"
        aria-label="New season"
        data-tip="New season"
        on.click={new_season.with_new_clients()}
      >
        <Icon name={icons.refresh_cw}/>
      </button>
      <button class="ghost" aria-label="Undo" disabled={not game.can_undo} on.click={game.undo()}>
        <Icon name={icons.undo_2}/> <span class="wide-only">"Undo"</span>
      </button>
      <button
        class="ghost"
        aria-label={@play_label}
        disabled={game.firm.is_closed()}
        on.click={if clicks.is_first(event) { autoplay.toggle() }}
      >
        <Icon name={if autoplay.is_playing { icons.pause } else { icons.play }}/>
        <span class="wide-only">{@play_label}</span>
      </button>
      <button class="primary" disabled={game.firm.is_closed()} on.click={end_of_day.request()}>
        "End day" <Icon name={icons.arrow_right}/>
      </button>
    </div>
  </header>
}

view DayStrip(today: Day) {
  <div class="strip">
    <ol class="graphic" aria-hidden="true">
      for day in 0..season_length {
        <li
          class.past={day < today}
          class.now={day == today}
          class.cutoff={day == last_extension_day}
          class.deadline={day == deadline}
        >
          "{calendar.day_of_month(day)}"
        </li>
      }
    </ol>
    <p>
      <span class="days-left">
        "{(season_length - today).with_noun("working day", "working days")} left"
      </span>
      <span class="cutoff">"Extensions close " <ShortDate day={last_extension_day}/></span>
      <span class="deadline">"Deadline " <ShortDate day={deadline}/></span>
    </p>
  </div>
}
