// One way that the clients could behave for the rest of the season. The live season has a Future
// that it keeps hidden, and a forecast invents hundreds of its own.
import random
import ./calendar { Day }
import ./habits { Habit }
import ./mail { Delivery }
import ./office { Office }
import ./planner
import ./tax_return { ReturnId }

// These are the chances in a thousand, each day, that a client looks at one of their documents and
// finds a mistake.
const business_corrections = 20
const personal_corrections = 5

// Each document has the die of its own position, so these two are well past any of those.
const correction_die = 100
const which_document_die = 101

pub type Future { pub readonly habits: List<Habit>, luck: u32 }

// `odds` has each client's odds of each habit.
pub fn draw(odds: [List<F64>], edit rng: random.Rng) -> Future {
  var habits = List<Habit>()
  for weights in odds {
    habits.push(Habit.all[rng.weighted(weights) else panic("a client has no possible habit")])
  }

  Future { habits, luck: u32.wrap(rng.next()) }
}

fn scramble(seed: u32) -> u32 {
  var bits = (seed ^ (seed >> 16)) *% 0x7feb352d
  bits = (bits ^ (bits >> 15)) *% 0x846ca68b
  bits ^ (bits >> 16)
}

// Gives a number below 1,000. A roll depends only on whose it is and when, and not on how many came
// before. So if a future is played with and without a reminder, only the reminder differs.
fn Future.roll(self, id: ReturnId, die: Size, day: Day) -> Int {
  label = (u32.wrap(id) <<% 16) | (u32.wrap(die) <<% 8) | u32(day)
  Int(scramble(scramble(label) ^ @luck) % 1000)
}

// Whether a document comes on this day, if it's still missing then.
pub fn Future.sends(self, id: ReturnId, document: Size, day: Day, is_reminded: Bool) -> Bool {
  @roll(id, document, day) < @habits[id].arrival_percent(day, is_reminded) * 10
}

pub fn Future.mail_for(self, office: Office) -> List<Delivery> {
  require @habits.size == office.caseload.returns.size

  // Only a document that's missing can come, and only one that has come can be corrected.
  claim every delivery in result {
    office.caseload.returns.get(delivery.id) is some(item)
      and item.documents.get(delivery.document) is some(paper)
      and delivery.is_correction == (paper.received_on is not none)
  }

  // A missing document is in the mail just when `sends` says so, which the advice relies on.
  claim every delivery in result {
    delivery.is_correction
      or @sends(
        delivery.id,
        delivery.document,
        office.today,
        office.is_reminded(delivery.id, office.today),
      )
  }

  claim every id, item in office.caseload.returns {
    every document, paper in item.documents {
      if paper.received_on is none
          and @sends(id, document, office.today, office.is_reminded(id, office.today)) {
        result.has(Delivery { id, document })
      }
    }
  }

  var mail = List<Delivery>()
  today = office.today
  for id, item in office.caseload.returns {
    for document, state in item.documents {
      if state.received_on is none and @sends(id, document, today, office.is_reminded(id, today)) {
        mail.push(Delivery { id, document })
      }
    }

    rate = if item.is_business() { business_corrections } else { personal_corrections }
    if @roll(id, correction_die, today) < rate and not item.documents.is_empty() {
      document = @roll(id, which_document_die, today) % item.documents.size
      if item.documents[document].received_on is not none {
        mail.push(Delivery { id, document, is_correction: true })
      }
    }
  }

  mail
}

// What a day of this future is: the plan is carried out, and then the office works through all of
// its mail. Only claims use this. They hold both the live season and every imagined one to it, so
// neither can get rules of its own.
pub fn Future.next_morning(self, office: Office) -> Office? {
  if office.is_closed() { return none }
  var next = copy office
  _ = planner.carry_out(edit next)
  next.work_day(@mail_for(next))
  next
}

// The office after some days of this future, if its owner only ends them.
pub spec fn Future.after_days(self, office: Office, days: Int) -> Office? {
  decreases max(days, 0)

  if days <= 0 { return office }
  @next_morning(try @after_days(office, days - 1))
}
