// The return that the person is looking at.
import ./game
import ./rules/tax_return { ReturnId }

// This is the return whose file is open.
pub var opened: ReturnId? = none

var pointed_at: ReturnId? = none

// The return that's being pointed at lights up on the map, along with all that rest on it.
pub live lit: List<Bool> = if @pointed_at is some(id) {
  game.firm.caseload.downstream(id)
} else {
  []
}

pub fn open(id: ReturnId) { (@opened, @pointed_at) = (id, none) }
pub fn close() { (@opened, @pointed_at) = (none, none) }
pub fn point_at(id: ReturnId?) { @pointed_at = id }
