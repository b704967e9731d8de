// The forecast in a sentence, and the firm's figures.
import ../forecast/forecast { Forecast }
import ../forecast/spread
import ../forecaster
import ../game
import ../rules/calendar { opening_day }
import ../rules/fees
import ./diary { Yesterday }
import ./fan_chart { FanChart }
import ./guide { Welcome }
import ./words

pub view Headline() {
  <section class="panel" aria-label="Forecast">
    <div class="summary">
      if game.firm.is_closed() {
        <Result/>
      } else if forecaster.latest is some(outlook) {
        <Verdict made={outlook.forecast}/>
      } else {
        <h2>"Playing out the rest of the season…"</h2>
      }
      <Figures/>
    </div>
    <FanChart/>
    if game.firm.today == opening_day { <Welcome/> } else { <Yesterday day={game.firm.today - 1}/> }
  </section>
}

view Verdict(made: Forecast) {
  live late = spread.of_late(made)

  <div class="forecasted" role="status">
    <h2>
      if @late.middle == 0 {
        <em class="good">"No return"</em> " is likely to miss the deadline"
      } else {
        "About " <em>{words.returns(@late.middle)}</em> " will miss the deadline"
      }
    </h2>
    <p class="range">
      "That's if you do nothing more. In at least 8 of 10 futures, the number is "
      if @late.low == @late.high { "{@late.low}." } else { "from {@late.low} to {@late.high}." }
    </p>
    if forecaster.effect is some(effect) {
      <p class="effect">
        "Today's moves: "
        <b>
          "{effect.late.abs().to_fixed(1)} {if effect.late > 0.0 { "more" } else { "fewer" }} late"
        </b>
        ", and "
        <b>
          "{words.rough_dollars(effect.dollars.abs())} {if effect.dollars < 0.0 { "less" } else { "more" }}"
        </b>
        " in fees."
      </p>
    }
  </div>
}

view Result() {
  live late = game.firm.open_count()

  <h2 role="status">
    if @late == 0 { <em class="good">"No return"</em> } else { <em>{words.returns(@late)}</em> }
    " missed the deadline"
  </h2>
}

view Figures() {
  <dl class="figures">
    <div><dt>"Filed"</dt><dd>"{game.firm.filed_count()}"</dd></div>
    <div>
      <dt>
        if game.firm.is_closed() { "Late" } else { "Still open" }
      </dt>
      <dd>"{game.firm.open_count()}"</dd>
    </div>
    <div><dt>"Extended"</dt><dd>"{game.firm.extended_count()}"</dd></div>
    <div>
      <dt>
        if game.firm.is_closed() { "Net fees" } else { "Likely net fees" }
      </dt>
      <dd class="forecasted">
        if game.firm.is_closed() {
          {words.dollars(fees.net_fees(game.firm))}
        } else if forecaster.latest is some(outlook) {
          {words.rough_dollars(outlook.forecast.mean_fees())}
        } else {
          "…"
        }
      </dd>
    </div>
  </dl>
}
