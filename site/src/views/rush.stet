// Rushing a return from its file, and the mark that the rushed one has wherever it's shown.
import icons { Icon }
import ../game
import ../rules/staff
import ../rules/tax_return { ReturnId }
import ./clicks
import ./words

pub view RushMark(id: ReturnId) {
  if game.firm.rushed == id {
    <span class="rush-mark"><Icon name={icons.zap}/>"Rushed"</span>
  }
}

pub view RushChoice(id: ReturnId) {
  live is_rushed = game.firm.rushed == id

  fn toggle() {
    game.decide(if @is_rushed { :stop_rushing(id) } else { :rush(id) })
  }

  <div class="rush">
    <button class="small" on.click={if clicks.is_first(event) { toggle() }}>
      if @is_rushed { "Stop rushing" } else { "Rush" }
    </button>
    <small role="status">{explanation(id)}</small>
  </div>
}

fn explanation(id: ReturnId) -> Text {
  caseload = game.firm.caseload
  businesses = staff.taken_along(caseload, id).map(other => caseload.returns[other].client)
  place = if businesses.is_empty() {
    "first with the preparers and the reviewer"
  } else {
    "first, along with {words.list(businesses)}, which it waits for"
  }

  match game.firm.rushed {
    none => "Puts it {place}."
    some(rushed) if rushed == id => "It goes {place}."
    some(rushed) => "Takes the rush from {caseload.returns[rushed].client}, and puts it {place}."
  }
}
