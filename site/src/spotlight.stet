// The return that the person is looking at.
import ./game
import ./rules/tax_return { ReturnId }

var pointed_at: ReturnId? = none

// The return that's being pointed at lights up on the map, along with all that rest on it.
pub live lit: List<Bool> = if @pointed_at is some(id) {
  game.firm.caseload.downstream(id)
} else {
  []
}

pub fn point_at(id: ReturnId?) { @pointed_at = id }
