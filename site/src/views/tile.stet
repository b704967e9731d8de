// One return at a glance: whose it is, where it's got to and its chance.
import icons { Icon }
import ../forecaster
import ../game
import ../rules/stage
import ../rules/tax_return { ReturnId }
import ../spotlight
import ./rush { RushMark }
import ./tones
import ./words

pub view Tile(id: ReturnId) {
  live item = game.firm.caseload.returns[id]
  live where_now = stage.of(game.firm.caseload, id)
  live chance = forecaster.chance(id)

  <button
    class="plain tile graphic"
    class.business={@item.is_business()}
    class.rushed={game.firm.rushed == id}
    class.lit={spotlight.lit.get(id) == true}
    data-return={id}
    data-tone={tones.of(id)}
    style.--chance="{(@chance else 0.0) * 100.0}%"
    on.click={spotlight.open(id)}
    on.pointerenter={spotlight.point_at(id)}
    on.pointerleave={spotlight.point_at(none)}
  >
    <span class="client">{@item.client}</span>
    <RushMark id={id}/>
    <span class="stage">
      if @where_now == :documents {
        <Documents id={id}/>
      } else if @item.was_reopened and @item.is_open() {
        <b>"Reopened"</b>
      } else {
        {@where_now.short_label}
      }
    </span>
    <span class="chance">
      if @item.is_filed() {
        <Icon name={icons.check}/>
      } else if @item.is_open() and game.firm.is_closed() {
        "Late"
      } else if @item.is_open() and @chance is some(share) {
        <span class="forecasted">{words.chance(share)}</span>
      }
    </span>
  </button>
}

// A client's name, which opens their file.
pub view ClientLink(id: ReturnId) {
  <button class="plain client-link" on.click={spotlight.open(id)}>
    {game.firm.caseload.returns[id].client}
  </button>
}

// A dot for each document, which is filled in once that has come.
view Documents(id: ReturnId) {
  live item = game.firm.caseload.returns[id]

  <span
    class="dots"
    role="img"
    aria-label="{@item.missing_count()} of {@item.documents.size} documents missing"
  >
    for at, document in @item.documents key at {
      <i class.in={document.received_on is not none}></i>
    }
  </span>
  if game.firm.is_reminded(id, game.firm.today) {
    <span class="bell" role="img" aria-label="Reminded"><Icon name={icons.bell_ring}/></span>
  }
}
