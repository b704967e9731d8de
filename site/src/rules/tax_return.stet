// One client's return, and the documents that it needs.
import ./calendar { Day }
import ./habits { Habit }

// A return is known by its position in the caseload.
pub type ReturnId = Size
pub type Hours = Int where 0 <= it <= 1000

pub table Kind | label: Str {
  partnership  | "Partnership"
  corporation  | "S corporation"
  personal     | "Personal"
}

pub table Paper | label: Str {
  books         | "Year-end books"
  bank          | "Bank statements"
  payroll       | "Payroll summary"
  assets        | "Equipment purchases"
  inventory     | "Inventory count"
  wages         | "Wage statement"
  brokerage     | "Brokerage statement"
  mortgage      | "Mortgage statement"
  donations     | "Donation receipts"
  childcare     | "Childcare receipts"
  rental        | "Rental accounts"
}

pub data Document { paper: Paper, received_on: Day? = none, corrected_on: Day? = none }

pub type Standing = open | filed(Day) | extended

pub data TaxReturn {
  client: Text,
  kind: Kind,
  last_year: Habit,
  documents: List<Document>,
  // These are the business returns that have to be filed before this one can be reviewed.
  needs: List<ReturnId>,
  prep_hours: Hours,
  review_hours: Hours,
  prepared: Hours = 0,
  reviewed: Hours = 0,
  standing: Standing = :open,
  // Whether a correction has ever undone any of its review, even if it had never been filed. This
  // only makes the page call it "Reopened", and no rule goes by it.
  has_lost_review: Bool = false,
  // The last day on which a correction took it from filed back to open. This is what allows a late
  // extension.
  unfiled_on: Day? = none,
}

// Whether two returns are for the same client, and call for the same documents, businesses and
// work.
pub spec fn is_same_job(before: TaxReturn, after: TaxReturn) -> Bool {
  after.client == before.client
    and after.kind == before.kind
    and after.last_year == before.last_year
    and after.needs == before.needs
    and after.prep_hours == before.prep_hours
    and after.review_hours == before.review_hours
    and after.documents.size == before.documents.size
    and every at, document in before.documents { after.documents[at].paper == document.paper }
}

pub spec fn are_same_jobs(before: [TaxReturn], after: [TaxReturn]) -> Bool {
  after.size == before.size and every id, item in before { is_same_job(item, after[id]) }
}

// Whether all that has happened to a return happened by this day.
pub spec fn TaxReturn.is_dated_by(self, day: Int) -> Bool {
  (if @standing is :filed(filed_on) { filed_on <= day }) and every document in @documents {
    (document.received_on else -1) <= day and (document.corrected_on else -1) <= day
  }
}

pub fn TaxReturn.is_untouched(self) -> Bool {
  @is_open()
    and @unfiled_on is none
    and @documents.all(it => it.received_on is none and it.corrected_on is none)
}

pub fn TaxReturn.is_business(self) -> Bool { @kind != :personal }
pub fn TaxReturn.is_open(self) -> Bool { @standing is :open }
pub fn TaxReturn.is_filed(self) -> Bool { @standing is :filed(_) }
pub fn TaxReturn.is_extended(self) -> Bool { @standing is :extended }
pub fn TaxReturn.is_prepared(self) -> Bool { @prepared == @prep_hours }

// The other claims lean on these three, so a slip in one mustn't change what those mean.
pub proof fn standings_mean_what_they_say(item: TaxReturn) {
  claim item.is_open() == (item.standing == :open)
  claim item.is_extended() == (item.standing == :extended)
  claim item.is_filed() == (item.standing != :open and item.standing != :extended)
}

pub fn TaxReturn.has_documents(self) -> Bool {
  claim result == every document in @documents { document.received_on is not none }

  @documents.all(document => document.received_on is not none)
}

pub fn TaxReturn.missing_count(self) -> Int {
  @documents.count(document => document.received_on is none)
}

pub fn TaxReturn.hours_left(self) -> Int { @prep_hours - @prepared + @review_hours - @reviewed }
