// What the owner has asked to be done as each day ends. planner.stet carries it out.
import json { Json }

pub data Plan { chases_daily: Bool = false }

pub type PlanChange = chase_daily(Bool)
pub PlanChange is Json

pub fn Plan.is_empty(self) -> Bool { self == Plan {} }

pub fn Plan.after(self, change: PlanChange) -> Plan {
  match change {
    :chase_daily(is_on) => Plan { chases_daily: is_on }
  }
}
