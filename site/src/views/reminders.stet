// The reminders that would unblock the most work today.
import ../forecast/outlook { ReminderAdvice }
import ../forecaster
import ../game
import ../rules/office { reminders_a_day }
import ../rules/planner
import ../rules/tax_return { ReturnId }
import ../spotlight
import ./decision_panel { DecisionPanel }
import ./tile { ClientLink }
import ./words

pub view Reminders() {
  live sent_today = game.firm.caseload.ids_where(id => game.firm.reminders[id].has(game.firm.today))

  // The last forecast may name someone who's been reminded since.
  live advised =
    (forecaster.latest?.reminders else []).filter(it => game.firm.needs_reminder(it.id))

  <DecisionPanel
    title="Chase clients"
    note="{game.firm.reminders_left()} of {reminders_a_day} left today"
  >
    if not @advised.is_empty() { <p>"These would unblock the most work within a week."</p> }
    <ul class="reminders">
      for id in @sent_today {
        <li>
          <div><strong><ClientLink id={id}/></strong></div>
          <span class="badge success">"Sent today"</span>
        </li>
      }
      for advice in @advised key advice.id { <Advice advice={advice}/> }
    </ul>
    if @advised.is_empty() and forecaster.is_current {
      <p>"No other reminder would unblock any work today."</p>
    }
    <ChaseDaily/>
  </DecisionPanel>
}

view ChaseDaily() {
  live chosen = planner.will_remind(game.firm).map(id => {
    caseload = game.firm.caseload
    "{caseload.returns[id].client} ({planner.hours_held_up(caseload, id)} hours held up)"
  })

  <label class="automatic">
    <input
      type="checkbox"
      role="switch"
      checked={game.firm.plan.chases_daily}
      on.change={game.decide(:replan(:chase_daily(checked)))}
    />
    "Chase daily"
  </label>
  <p class="planned" role="status">
    if not game.firm.plan.chases_daily {
      "Uses any reminders that you've left as each day ends."
    } else if @chosen.is_empty() {
      "The plan will remind nobody today."
    } else {
      "Today the plan will remind {words.list(@chosen)}."
    }
  </p>
}

view Advice(advice: ReminderAdvice) {
  live item = game.firm.caseload.returns[advice.id]
  live waiting =
    game.firm.caseload.dependents(advice.id).count(id => game.firm.caseload.returns[id].is_open())

  <li on.pointerenter={spotlight.point_at(advice.id)} on.pointerleave={spotlight.point_at(none)}>
    <div class="forecasted">
      <strong><ClientLink id={advice.id}/></strong>
      <small class="owes">
        "Owes {@item.missing_count().with_noun("document", "documents")}"
        if @waiting > 0 { ", holding up {words.returns(@waiting)}" }
      </small>
      <small class="unblocks">
        <b>"Unblocks {advice.hours_unblocked.to_fixed(1)} hours"</b>
        " · {words.gain(advice.gain)}"
      </small>
    </div>
    <RemindButton id={advice.id}/>
  </li>
}

pub view RemindButton(id: ReturnId) {
  fn remind() {
    game.decide(:remind(id))
    spotlight.point_at(none)
  }

  <button
    class="small primary"
    aria-label="Remind {game.firm.caseload.returns[id].client}"
    disabled={not game.firm.allows(:remind(id))}
    on.click={remind()}
  >
    "Remind"
  </button>
}
