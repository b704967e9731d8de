// What the owner has asked to be done as each day ends. planner.stet carries it out.
import json { Json }
import ./calendar { Day }
import ./staff { Help, Hire }

// The day on which each helper is booked to start.
pub data Bookings { preparer: Day? = none, assistant: Day? = none }
pub Bookings is Json

pub fn Bookings.start_of(self, help: Help) -> Day? {
  match help {
    :preparer => @preparer
    :assistant => @assistant
  }
}

pub fn Bookings.with_start(self, help: Help, start: Day?) -> Bookings {
  claim every other: Help {
    result.start_of(other) == if other == help { start } else { @start_of(other) }
  }

  match help {
    :preparer => Bookings { ..self, preparer: start }
    :assistant => Bookings { ..self, assistant: start }
  }
}

pub fn Bookings.hires(self) -> List<Hire> {
  Help.all.filter_map(help => @start_of(help).map(starts_on => Hire { help, starts_on }))
}

pub data Plan { chases_daily: Bool = false, bookings: Bookings = Bookings {} }

// Booking a helper who's already booked moves their start, and `rebook` replaces every booking.
pub type PlanChange =
  | chase_daily(Bool)
  | book(help: Help, start: Day)
  | cancel(Help)
  | rebook(Bookings)

pub PlanChange is Json

pub fn Plan.is_empty(self) -> Bool { self == Plan {} }

pub fn Plan.after(self, change: PlanChange) -> Plan {
  claim result.chases_daily == if change is :chase_daily(is_on) { is_on } else { @chases_daily }
  claim every help: Help {
    result.bookings.start_of(help) == match change {
      :book(named, start) if named == help => some(start)
      :cancel(named) if named == help => none
      :rebook(bookings) => bookings.start_of(help)
      else => @bookings.start_of(help)
    }
  }

  match change {
    :chase_daily(is_on) => Plan { ..self, chases_daily: is_on }
    :book(help, start) => Plan { ..self, bookings: @bookings.with_start(help, start) }
    :cancel(help) => Plan { ..self, bookings: @bookings.with_start(help, none) }
    :rebook(bookings) => Plan { ..self, bookings }
  }
}
