// The work that's waiting at each desk, and the help that could be hired.
import ../forecaster
import ../game
import ../rules/staff { Help, Hire }
import ./dates { ShortDate }
import ./decision_panel { DecisionPanel }
import ./words

pub view Staffing() {
  live caseload = game.firm.caseload
  live to_prepare =
    @caseload.ids_where(id => @caseload.can_prepare(id)).map(id => @caseload.returns[id])
  live to_review =
    @caseload.ids_where(id => @caseload.can_review(id)).map(id => @caseload.returns[id])

  <DecisionPanel title="Hire help" note="Starts in {staff.days_to_start} working days">
    <div class="desks">
      <Desk
        name="Preparers"
        waiting={@to_prepare.sum(item => item.prep_hours - item.prepared)}
        hours_a_day={staff.prep_hours(game.firm.hires, game.firm.today)}
      />
      <Desk
        name="The one reviewer"
        waiting={@to_review.sum(item => item.review_hours - item.reviewed)}
        hours_a_day={staff.review_hours(game.firm.hires, game.firm.today)}
      />
    </div>
    <ul class="hiring">
      for help in Help.all { <Candidate help={help}/> }
    </ul>
  </DecisionPanel>
}

view Desk(name: Str, waiting: Int, hours_a_day: Int) {
  <div class="desk" class.behind={waiting > 2 * hours_a_day}>
    <small>{name}</small>
    <span><b>"{waiting} h"</b> " waiting, {hours_a_day} h a day"</span>
  </div>
}

table job_of(help: Help) -> Str {
  :preparer  => "more hours of preparing"
  :assistant => "more hours for the reviewer"
}

view Candidate(help: Help) {
  live advice = forecaster.latest?.hiring.first_where(it => it.help == help)

  <li>
    <div>
      <strong>{help.title}</strong>
      <small>"{help.prep_hours + help.review_hours} {job_of(help)} each day"</small>
      if game.firm.hire_of(help) is some(hire) {
        <small class="terms">
          "From " <ShortDate day={hire.starts_on}/> ", for {words.dollars(hire.wages())}"
        </small>
      } else if game.firm.allows(:hire(help)) {
        wages = Hire { help, starts_on: game.firm.today + staff.days_to_start }.wages()
        <small class="terms">
          <b>"Costs {words.dollars(wages)}"</b>
          if @advice is some(known) {
            <span class="forecasted">" · {words.gain(known.gain)}"</span>
          }
        </small>
      } else {
        <small class="terms">"Couldn't start before the deadline"</small>
      }
    </div>
    if game.firm.hire_of(help) is none {
      <button
        class="small"
        aria-label="Hire {help.title}"
        disabled={not game.firm.allows(:hire(help))}
        on.click={game.decide(:hire(help))}
      >
        "Hire"
      </button>
    } else {
      <span class="badge success">"Hired"</span>
    }
  </li>
}
