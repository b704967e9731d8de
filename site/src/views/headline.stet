// The forecast in a sentence, and the firm's figures.
import ../forecast/outlook { Outlook }
import ../forecast/spread
import ../forecaster
import ../game
import ../rules/calendar { opening_day }
import ../rules/fees
import ./diary { Yesterday }
import ./fan_chart { FanChart }
import ./guide { Welcome }
import ./words

pub view Headline() {
  <section class="panel" aria-label="Forecast">
    <div class="summary">
      if game.firm.is_closed() {
        <Result/>
      } else if forecaster.latest is some(outlook) {
        <Verdict made={outlook}/>
      } else {
        <h2>"Playing out the rest of the season…"</h2>
      }
      <Figures/>
    </div>
    <FanChart/>
    if game.firm.today == opening_day { <Welcome/> } else { <Yesterday day={game.firm.today - 1}/> }
  </section>
}

view Verdict(made: Outlook) {
  live late = spread.of_late(made.forecast)

  <div class="forecasted" role="status">
    <h2>
      if @late.middle == 0 {
        <em class="good">"No return"</em> " is likely to miss the deadline"
      } else {
        "About " <em>{words.returns(@late.middle)}</em> " will miss the deadline"
      }
    </h2>
    <p class="range">
      if made.late_without_plan is none {
        "That's if you do nothing more. "
      } else {
        "That's with your plan. "
      }
      "In at least 8 of 10 futures, the number is "
      if @late.low == @late.high { "{@late.low}." } else { "from {@late.low} to {@late.high}." }
    </p>
    if made.late_without_plan is some(count) {
      <p class="unplanned">
        "Without the plan, "
        if count == 0 { "no return is likely to be late." } else { "about {count} would be late." }
      </p>
    }
    if forecaster.effect is some(effect) {
      <p class="effect">
        "Today's moves: "
        <b>{words.change_in_late(effect.late)}</b>
        ", and "
        <b>{words.change_in_dollars(effect.dollars)}</b>
        " in fees."
      </p>
    }
  </div>
}

view Result() {
  live late = game.firm.open_count()

  <h2 role="status">
    if @late == 0 { <em class="good">"No return"</em> } else { <em>{words.returns(@late)}</em> }
    " missed the deadline"
  </h2>
}

view Figures() {
  <dl class="figures">
    <div><dt>"Filed"</dt><dd>"{game.firm.filed_count()}"</dd></div>
    <div>
      <dt>
        if game.firm.is_closed() { "Late" } else { "Still open" }
      </dt>
      <dd>"{game.firm.open_count()}"</dd>
    </div>
    <div><dt>"Extended"</dt><dd>"{game.firm.extended_count()}"</dd></div>
    <div>
      <dt>
        if game.firm.is_closed() { "Net fees" } else { "Likely net fees" }
      </dt>
      <dd class="forecasted">
        if game.firm.is_closed() {
          {words.dollars(fees.net_fees(game.firm))}
        } else if forecaster.latest is some(outlook) {
          {words.rough_dollars(outlook.forecast.mean_fees())}
        } else {
          "…"
        }
      </dd>
    </div>
  </dl>
}
