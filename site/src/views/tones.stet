// The color that a return is shown in, which is the same all over the page.
import ../forecaster
import ../game
import ../rules/fees
import ../rules/status
import ../rules/tax_return { ReturnId }
import ./words

pub type Tone = safe | shaky | unlikely | filed | extended | unknown

pub const safe_percent = 85

// Below this chance, an extension keeps more of the fee than waiting is expected to.
pub const unlikely_percent = fees.percent_kept_on_extension

pub fn of_chance(chance: F64) -> Tone {
  percent = words.whole(chance * 100.0)
  if percent >= safe_percent {
    :safe
  } else if percent >= unlikely_percent {
    :shaky
  } else {
    :unlikely
  }
}

pub fn of(id: ReturnId) -> Tone {
  match status.of(game.firm, id).timing {
    :filed(_) => :filed
    :extended => :extended
    :late => :unlikely
    :due => forecaster.chance(id).map(chance => of_chance(chance)) else :unknown
  }
}

expect [0.59, 0.6, 0.84, 0.85].map(of_chance) == [:unlikely, :shaky, :shaky, :safe]
