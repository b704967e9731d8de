// What the forecast says about one return: its chance, when it's filed and what goes wrong.
import widgets/list_keys
import ../forecast/forecast { Forecast, Holdup }
import ../rules/calendar { deadline }
import ../rules/tax_return { ReturnId }
import ./bars { Bars, Share }
import ./dates { ShortDate }
import ./tones
import ./words

pub view Prospects(made: Forecast, id: ReturnId, is_filed: Bool) {
  live prospect = made.prospects[id]
  live holdups = Holdup.all.filter(it => @prospect.held_by[Int(it)] > 0).map(it => {
    Share { label: it.label, share: F64(@prospect.held_by[Int(it)]) / F64(made.endings.size) }
  })

  chance = made.chance(id) else return

  <section class="forecasted" data-tone={tones.of_chance(chance)}>
    <p class="odds">
      <b>{words.chance(chance)}</b>
      <span>
        "On time in {@prospect.on_time().with_commas()} of {made.endings.size.with_commas()} futures."
        if is_filed { " A correction could still reopen it." }
      </span>
    </p>
    if not is_filed and @prospect.on_time() > 0 { <FilingDays made={made} id={id}/> }
    if not @holdups.is_empty() {
      <h3>"How it ends up late"</h3>
      <Bars label="How it ends up late" shares={@holdups}/>
    }
  </section>
}

// The chart is one stop for Tab, and the arrows go from bar to bar.
view FilingDays(made: Forecast, id: ReturnId) {
  var focused: Size? = none
  live counts = made.prospects[id].filed_on[made.today..]

  // The earlier days count too, since a return that was just reopened may have no later ones.
  live tallest = made.prospects[id].filed_on.max() else 1

  fn step(key: KeyEvent, from: Size) {
    move = list_keys.move_for(key.key, :row) else return
    to = list_keys.item_after(move, from, @counts.size, :stop, _ => true) else return
    key.prevent_default()
    Window.focus("filing-day-{to}")
  }

  <h3>"The day it's filed, across the futures"</h3>
  <div class="days graphic" role="group" aria-label="How many futures file it on each day">
    for at, count in @counts key at {
      label = "{calendar.short_date(made.today + at)}: {count.with_noun("future", "futures")}"
      <i
        id="filing-day-{at}"
        role="img"
        tabindex={if at == (@focused else 0) { 0 } else { -1 }}
        aria-label={label}
        data-tip={label}
        style.--height="{count * 100 / @tallest}%"
        on.focus={@focused = at}
        on.blur={@focused = none}
        on.keydown={step(event, at)}
      ></i>
    }
  </div>
  <p class="ends"><span>"Today"</span> <ShortDate day={deadline}/></p>
}
