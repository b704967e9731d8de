// What the forecast says about one return: its chance, when it's filed and what goes wrong.
import ../forecast/forecast { Forecast, Holdup }
import ../rules/calendar { deadline, season_length }
import ../rules/tax_return { ReturnId }
import ./bars { Bars, Share }
import ./tones
import ./words

pub view Prospects(made: Forecast, id: ReturnId, is_filed: Bool) {
  live prospect = made.prospects[id]
  live holdups = Holdup.all.filter(it => @prospect.held_by[Int(it)] > 0).map(it => {
    Share { label: it.label, share: F64(@prospect.held_by[Int(it)]) / F64(made.endings.size) }
  })

  chance = made.chance(id) else return

  <section class="forecasted" data-tone={tones.of_chance(chance)}>
    <p class="odds">
      <b>{words.chance(chance)}</b>
      <span>
        "On time in {@prospect.on_time().with_commas()} of {made.endings.size.with_commas()} futures."
        if is_filed { " A correction could still reopen it." }
      </span>
    </p>
    if not is_filed and @prospect.on_time() > 0 { <FilingDays made={made} id={id}/> }
    if not @holdups.is_empty() {
      <h3>"How it ends up late"</h3>
      <Bars label="How it ends up late" shares={@holdups}/>
    }
  </section>
}

view FilingDays(made: Forecast, id: ReturnId) {
  live counts = made.prospects[id].filed_on
  live tallest = @counts.max() else 1

  <h3>"The day it's filed, across the futures"</h3>
  <div class="days" role="img" aria-label="How many futures file it on each day">
    for day in made.today..season_length {
      <i
        data-tip="{calendar.short_date(day)}: {@counts[day].with_noun("future", "futures")}"
        style.--height="{@counts[day] * 100 / @tallest}%"
      ></i>
    }
  </div>
  <p class="ends"><span>"Today"</span> <span>{calendar.short_date(deadline)}</span></p>
}
