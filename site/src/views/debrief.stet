// The end of the season: what the owner's choices were worth, and how the forecast did.
import ../forecaster
import ../game
import ../rules/calendar { opening_day }
import ../rules/fees
import ../rules/office { Office }
import ../rules/playthrough { Hindsight }
import ./dates { ShortDate }
import ./new_season
import ./words

pub view Debrief(hindsight: Hindsight) {
  live difference = fees.net_fees(game.firm) - fees.net_fees(hindsight.left_alone)

  <section class="panel debrief" aria-label="How it went">
    <h2>"How it went"</h2>
    <p class="worth">
      if @difference == 0 {
        "The firm earned the same as if you had done nothing."
      } else {
        "Your choices " if @difference > 0 { "earned" } else { "cost" } " the firm "
        <b class.loss={@difference < 0}>{words.dollars(@difference.abs())}</b> "."
      }
    </p>
    <p class="muted">"Here are the same clients, with the same luck, had you left them alone."</p>
    <div class="outcomes">
      <Outcome title="With you" ending={game.firm}/>
      <Outcome title="Left alone" ending={hindsight.left_alone}/>
    </div>
    <FirstForecast hindsight={hindsight}/>
    <p class="muted">"Open any return to see what its client was really like."</p>
    <div class="row">
      <button class="primary" on.click={new_season.with_new_clients()}>"Take on a new firm"</button>
      <button on.click={new_season.with_same_clients()}>"Replay this season"</button>
    </div>
  </section>
}

view Outcome(title: Str, ending: Office) {
  <div class="outcome">
    <h3>{title}</h3>
    <div class="squares graphic" aria-hidden="true">
      for _ in 0..ending.filed_count() { <i data-tone="filed"></i> }
      for _ in 0..ending.extended_count() { <i data-tone="extended"></i> }
      for _ in 0..ending.open_count() { <i data-tone="unlikely"></i> }
    </div>
    <dl>
      <dt>"On time"</dt> <dd>"{ending.filed_count()}"</dd>
      <dt>"Extended"</dt> <dd>"{ending.extended_count()}"</dd>
      <dt>"Late"</dt> <dd>"{ending.open_count()}"</dd>
      <dt>"Wages"</dt> <dd>{words.dollars(ending.hires.sum(hire => hire.wages()))}</dd>
      <dt>"Net fees"</dt> <dd>{words.dollars(fees.net_fees(ending))}</dd>
    </dl>
  </div>
}

// That forecast had no plan and no decisions, so it's judged against the season left alone.
view FirstForecast(hindsight: Hindsight) {
  live late = hindsight.left_alone.open_count()

  <h3>"Was the forecast right?"</h3>
  <p class="judgment">
    if forecaster.late_at_opening is some(expected) {
      "On "
      <ShortDate day={opening_day}/>
      " it gave 8 in 10 odds of {expected.low} to {expected.high} late returns. "
      "Left alone there would have been {@late}, "
      if expected.low <= @late <= expected.high {
        "which is in that range."
      } else {
        "so this season was one of the surprises."
      }
    } else {
      "Looking back at the first forecast…"
    }
  </p>
}
