// Putting returns on extension: the least likely to finish, and later those that are reopened.
import ../autoplay
import ../forecaster
import ../game
import ../rules/calendar { deadline, last_extension_day }
import ../rules/fees
import ../rules/tax_return { ReturnId }
import ../spotlight
import ./dates { LongDate }
import ./decision_panel { DecisionPanel }
import ./questions
import ./tile { ClientLink }
import ./tones
import ./words

const panel_id = "extend"
const long_shots_listed = 3
const no_long_shots = "No return's chance is under {tones.unlikely_percent}%."

// The least likely comes first.
live long_shots: List<ReturnId> = {
  var ids = game.firm.caseload.ids_where(id => tones.of(id) == :unlikely)
  ids.sort_with((a, b) => chance_of(a) < chance_of(b))
  ids
}

fn chance_of(long_shot: ReturnId) -> F64 {
  forecaster.chance(long_shot) else panic("a long shot has no chance")
}

live is_last_call = game.firm.today == last_extension_day

live extendable = game.firm.caseload.ids_where(id => game.firm.can_extend(id))

// This is across the top of the page, since the panel may be out of sight.
pub view LastCall() {
  if @is_last_call {
    <p class="alert warning last-call" role="status">
      <span>
        <b>"Extensions close today."</b>
        if forecaster.latest is not none {
          " "
          <span class="forecasted">
            if @long_shots.is_empty() {
              {no_long_shots}
            } else {
              "The forecast gives {words.returns(@long_shots.size)} less than a {tones.unlikely_percent}% chance."
            }
          </span>
        }
      </span>
      if not @long_shots.is_empty() {
        <button class="small" disabled={not forecaster.is_current} on.click={extend(@long_shots)}>
          "Extend the long shots"
        </button>
      }
    </p>
  }
}

// In the last week, this says why Play has stopped.
pub view SecondChance() {
  fn go_to_panel() {
    Window.focus(panel_id)
    Window.scroll_into_view(panel_id)
  }

  if not game.firm.takes_extensions() and not @extendable.is_empty() {
    <p class="alert warning second-chance" role="status">
      <span>
        <b>"{words.returns(@extendable.size)} can still be extended,"</b>
        " after being reopened by a correction."
      </span>
      <button class="small" on.click={go_to_panel()}>"Go to Extend"</button>
    </p>
  }
}

pub view Extensions() {
  live note = if @is_last_call {
    "Last day"
  } else if game.firm.takes_extensions() {
    "Until {calendar.short_date(last_extension_day)}"
  } else if not @extendable.is_empty() {
    "Until {calendar.short_date(deadline)}"
  } else {
    "Closed"
  }

  <DecisionPanel title="Extend" note={@note} id={panel_id} tabindex="-1">
    if game.firm.takes_extensions() {
      <p>
        "An extended return keeps {fees.percent_kept_on_extension}% of its fee, and frees the staff. A late one earns nothing."
        if not @is_last_call and not game.firm.plan.chases_daily {
          " Chasing may still save these."
        }
      </p>
      <LongShots/>
    } else {
      <p>
        "Extensions closed on "
        <LongDate day={last_extension_day}/>
        ", except for a filed return that a correction has since reopened. "
        if @extendable.is_empty() {
          "What's open has to be filed."
        } else {
          "That keeps {fees.percent_kept_on_extension}% of its fee if it's extended."
        }
      </p>
      <ul class="reopened">
        for id in @extendable { <Candidate id={id}/> }
      </ul>
    }
  </DecisionPanel>
}

view LongShots() {
  <ul class="long-shots">
    for id in @long_shots[..min(long_shots_listed, @long_shots.size)] {
      <Candidate id={id} is_long_shot={true}/>
    }
  </ul>
  if @long_shots.size > 1 {
    <button
      class="small forecasted"
      disabled={not forecaster.is_current}
      on.click={extend(@long_shots)}
    >
      "Extend all {@long_shots.size} under {tones.unlikely_percent}%"
    </button>
  } else if @long_shots.is_empty() and forecaster.is_current {
    <p>{no_long_shots}</p>
  }
}

// The forecast picks the long shots, so all of such a row fades with it. In any other, only the
// chance does.
view Candidate(id: ReturnId, is_long_shot: Bool = false) {
  <li on.pointerenter={spotlight.point_at(id)} on.pointerleave={spotlight.point_at(none)}>
    <div class.forecasted={is_long_shot}>
      <strong><ClientLink id={id}/></strong>
      <small>
        if forecaster.chance(id) is some(chance) {
          <span class.forecasted={not is_long_shot}>"{words.chance(chance)} chance · "</span>
        }
        "gives up {words.dollars(fees_lost(swept_up([id])))}"
      </small>
    </div>
    <ExtendButton id={id}/>
  </li>
}

pub view ExtendButton(id: ReturnId) {
  <button
    class="small"
    aria-label="Extend {game.firm.caseload.returns[id].client}"
    disabled={not game.firm.allows(:extend([id]))}
    on.click={extend([id])}
  >
    "Extend"
  </button>
}

// These returns, and the open ones that would be extended with them.
fn swept_up(ids: [ReturnId]) -> List<ReturnId> {
  caseload = game.firm.caseload
  marks = ids.map(id => caseload.downstream(id))
  caseload.ids_where(id => caseload.returns[id].is_open() and marks.any(it => it[id]))
}

fn fees_lost(ids: [ReturnId]) -> Int {
  ids
    .map(id => game.firm.caseload.returns[id])
    .sum(item => fees.fee(item) - fees.fee_on_extension(item))
}

// Extending more than one return is asked about first, since a business takes its owners with it.
action extend(ids: List<ReturnId>) {
  skip if running

  autoplay.pause()
  spotlight.point_at(none)
  swept = swept_up(ids)
  if swept.size > 1 {
    names = words.list(swept.map(id => game.firm.caseload.returns[id].client))
    reason = if swept.size > ids.size {
      "Those who wait for an extended business are extended with it. "
    } else {
      ""
    }

    detail = "{reason}This covers {names}, and gives up {words.dollars(fees_lost(swept))} in fees."
    is_sure = await questions.confirm(
      "Put {swept.size} returns on extension?",
      detail: detail,
      accept: "Extend them",
      outcome: "nothing was extended",
    )
    if not is_sure { return }
  }

  game.decide(:extend(ids))
}
