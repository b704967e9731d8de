// The work that's waiting at each desk, and the help that could be hired or booked.
import ../autoplay
import ../forecaster
import ../game
import ../rules/calendar { Day, season_length }
import ../rules/staff { Help, Hire }
import ./compare_help { CompareHelp }
import ./dates { ShortDate }
import ./decision_panel { DecisionPanel }
import ./words

pub view Staffing() {
  var is_comparing = false
  live caseload = game.firm.caseload
  live to_prepare =
    @caseload.ids_where(id => @caseload.can_prepare(id)).map(id => @caseload.returns[id])
  live to_review =
    @caseload.ids_where(id => @caseload.can_review(id)).map(id => @caseload.returns[id])

  fn compare() {
    autoplay.pause()
    @is_comparing = true
  }

  <DecisionPanel title="Hire help" note="Starts in {staff.days_to_start} working days">
    <div class="desks">
      <Desk
        name="Preparers"
        waiting={@to_prepare.sum(item => item.prep_hours - item.prepared)}
        hours_a_day={staff.prep_hours(game.firm.hires, game.firm.today)}
      />
      <Desk
        name="The one reviewer"
        waiting={@to_review.sum(item => item.review_hours - item.reviewed)}
        hours_a_day={staff.review_hours(game.firm.hires, game.firm.today)}
      />
    </div>
    <ul class="hiring">
      for help in Help.all { <Candidate help={help}/> }
    </ul>
    <button class="small" on.click={compare()}>"Compare help"</button>
  </DecisionPanel>
  if @is_comparing { <CompareHelp on.close={@is_comparing = false}/> }
}

view Desk(name: Str, waiting: Int, hours_a_day: Int) {
  <div class="desk" class.behind={waiting > 2 * hours_a_day}>
    <small>{name}</small>
    <span><b>"{waiting} h"</b> " waiting, {hours_a_day} h a day"</span>
  </div>
}

table job_of(help: Help) -> Str {
  :preparer  => "more hours of preparing"
  :assistant => "more hours for the reviewer"
}

view Candidate(help: Help) {
  live advice = forecaster.latest?.hiring.first_where(it => it.help == help)

  <li>
    <div>
      <strong>{help.title}</strong>
      <small>"{help.prep_hours + help.review_hours} {job_of(help)} each day"</small>
      if game.firm.hire_of(help) is some(hire) {
        <small class="terms">
          "From " <ShortDate day={hire.starts_on}/> ", for {words.dollars(hire.wages())}"
        </small>
      } else if game.firm.allows(:hire(help)) {
        wages = Hire { help, starts_on: game.firm.today + staff.days_to_start }.wages()
        <small class="terms">
          if game.firm.plan.bookings.start_of(help) is not none { "To hire now instead: " }
          <b>"Costs {words.dollars(wages)}"</b>
          if @advice is some(known) {
            <span class="forecasted">" · {words.gain(known.gain)}"</span>
          }
        </small>
        <Booking help={help}/>
      } else {
        <small class="terms">"Couldn't start before the deadline"</small>
      }
    </div>
    if game.firm.hire_of(help) is none {
      <button
        class="small"
        aria-label="Hire {help.title}"
        disabled={not game.firm.allows(:hire(help))}
        on.click={game.decide(:hire(help))}
      >
        "Hire"
      </button>
    } else {
      <span class="badge success">"Hired"</span>
    }
  </li>
}

// Picking a date books nothing until the button is pressed, since a day may end at any moment.
view Booking(help: Help) {
  var picked: Day? = none
  live booked = game.firm.plan.bookings.start_of(help)
  live starts =
    List.filled_by(season_length, day => Day(day)).filter(day => game.firm.can_book(help, day))
  live chosen = @starts.first_where(day => day == @picked) else @booked else @starts.first()
  live verb = if @booked is none { "Book" } else { "Move" }

  fn book(start: Day) {
    game.decide(:replan(:book(help, start)))
    @picked = none
  }

  start = @chosen else return

  if @booked is some(starts_on) {
    <small class="booked">
      "Booked from "
      <ShortDate day={starts_on}/>
      ", for {words.dollars(Hire { help, starts_on }.wages())}"
    </small>
  }
  <div class="booking" tabindex="-1">
    <select aria-label="Start for {help.title}" value={start} on.change={@picked = value}>
      for day in @starts {
        <option value="{day}">
          "{calendar.short_date(day)} · {words.dollars(Hire { help, starts_on: day }.wages())}"
        </option>
      }
    </select>
    <button
      class="small"
      aria-label="{@verb} {help.title}"
      disabled={start == @booked}
      on.click={book(start)}
    >
      {@verb}
    </button>
    if @booked is not none {
      <button
        class="small ghost"
        aria-label="Cancel {help.title}"
        on.click={game.decide(:replan(:cancel(help)))}
      >
        "Cancel"
      </button>
    }
  </div>
}
