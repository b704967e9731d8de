// One return at a glance: whose it is, where it's got to and its chance.
import icons { Icon }
import ../forecaster
import ../game
import ../rules/status
import ../rules/tax_return { ReturnId }
import ../spotlight
import ./rush { RushMark }
import ./tones
import ./words

pub view Tile(id: ReturnId) {
  live item = game.firm.caseload.returns[id]
  live now = status.of(game.firm, id)
  live chance = forecaster.chance(id)

  <button
    class="plain tile graphic"
    class.business={@item.is_business()}
    class.rushed={game.firm.rushed == id}
    class.lit={spotlight.lit.get(id) == true}
    data-return={id}
    data-tone={tones.of(id)}
    style.--chance="{(@chance else 0.0) * 100.0}%"
    on.click={spotlight.open(id)}
    on.pointerenter={spotlight.point_at(id)}
    on.pointerleave={spotlight.point_at(none)}
  >
    <span class="client">{@item.client}</span>
    <RushMark id={id}/>
    <span class="stage">
      if @now.stage == :documents {
        <Documents id={id}/>
      } else if @now.is_reopened {
        <b>"Reopened"</b>
      } else {
        {@now.stage.short_label}
      }
    </span>
    <span class="chance">
      match @now.timing {
        :filed(_) => <Icon name={icons.check}/>
        :late => "Late"
        :due => if @chance is some(share) { <span class="forecasted">{words.chance(share)}</span> }
        :extended => {}
      }
    </span>
  </button>
}

// A client's name, which opens their file.
pub view ClientLink(id: ReturnId) {
  <button class="plain client-link" on.click={spotlight.open(id)}>
    {game.firm.caseload.returns[id].client}
  </button>
}

// A dot for each document, which is filled in once that has come.
view Documents(id: ReturnId) {
  live item = game.firm.caseload.returns[id]

  <span
    class="dots"
    role="img"
    aria-label="{@item.missing_count()} of {@item.documents.size} documents missing"
  >
    for at, document in @item.documents key at {
      <i class.in={document.received_on is not none}></i>
    }
  </span>
  if game.firm.is_reminded(id, game.firm.today) {
    <span class="bell" role="img" aria-label="Reminded"><Icon name={icons.bell_ring}/></span>
  }
}
