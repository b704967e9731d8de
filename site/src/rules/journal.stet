// The record of what has happened in the live season.
import ./calendar { Day }
import ./caseload { Caseload, rests_on }
import ./mail { Delivery }
import ./office { Decision }
import ./plan { PlanChange }
import ./staff { Help }
import ./tax_return { Paper, ReturnId }

pub type Event =
  | arrived(id: ReturnId, paper: Paper)
  | corrected(id: ReturnId, paper: Paper, reopened: List<ReturnId>)
  | filed(id: ReturnId)
  | reminded(id: ReturnId)
  | hired(help: Help)
  | extended(ids: List<ReturnId>)
  | replanned(change: PlanChange)
  | rushed(id: ReturnId)
  | stopped_rushing(id: ReturnId)

pub data Entry { day: Day, event: Event, is_by_plan: Bool = false }

pub fn of_decision(decision: Decision, before: Caseload, after: Caseload) -> Event {
  match decision {
    :remind(id) => :reminded(id)
    :hire(help) => :hired(help)
    :extend(_) =>
      :extended(after.ids_where(id => after.returns[id].standing != before.returns[id].standing))
    :replan(change) => :replanned(change)
    :rush(id) => :rushed(id)
    :stop_rushing(id) => :stopped_rushing(id)
  }
}

// The plan's decisions leave the caseload as it was.
pub fn of_plan(day: Day, made: [Decision], caseload: Caseload) -> List<Entry> {
  made.map(it => Entry { day, event: of_decision(it, caseload, caseload), is_by_plan: true })
}

fn of_delivery(delivery: Delivery, before: Caseload) -> Event {
  // A correction names just the returns under it whose review the reviewer will have to do again.
  claim (result is :corrected(_, _, _)) == delivery.is_correction
  claim if result is :corrected(_, _, named) {
    every id, item in before.returns {
      named.has(id)
        == (rests_on(before.returns, id, delivery.id)
          and item.reviewed > 0
          and item.standing is :open | :filed(_))
    }
  }

  paper = before.returns[delivery.id].documents[delivery.document].paper
  if not delivery.is_correction { return :arrived(delivery.id, paper) }

  marks = before.downstream(delivery.id)
  reopened = before.ids_where(id => {
    item = before.returns[id]
    marks[id] and item.reviewed > 0 and not item.is_extended()
  })

  :corrected(delivery.id, paper, reopened)
}

pub fn of_day(day: Day, mail: [Delivery], before: Caseload, after: Caseload) -> List<Entry> {
  filed = after.ids_where(id => after.returns[id].standing == :filed(day))
  events = mail.map(delivery => of_delivery(delivery, before)) + filed.map(id => Event.filed(id))
  events.map(event => Entry { day, event })
}
