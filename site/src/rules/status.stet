// Where a return is today, in the words that the console uses. Its tile, its file, its row in the
// List and its color all go by this.
import ./calendar { Day }
import ./caseload { Caseload }
import ./office { Office }
import ./tax_return { ReturnId }

// How far the work on a return has got.
pub table Stage | label: Str              | short_label: Str {
  documents     | "Waiting for documents" | "Documents"
  preparation   | "With the preparers"    | "Preparing"
  held          | "Held for a business"   | "Held"
  review        | "With the reviewer"     | "In review"
  filed         | "Filed"                 | "Filed"
  extended      | "On extension"          | "Extended"
}

// How a return stands against the deadline. An open one is due until that has passed.
pub type Timing = due | late | extended | filed(Day)

// A return is reopened from when a correction undoes any of its review, until it's filed or
// extended. So it can be both reopened and late, and it still has a stage.
pub data Status { stage: Stage, timing: Timing, is_reopened: Bool }

pub fn of(office: Office, id: ReturnId) -> Status {
  item = office.caseload.returns[id]
  timing: Timing = match item.standing {
    :open => if office.is_closed() { :late } else { :due }
    :extended => :extended
    :filed(day) => :filed(day)
  }

  is_reopened = item.is_open() and item.has_lost_review
  Status { stage: stage_of(office.caseload, id), timing, is_reopened }
}

pub fn stage_of(caseload: Caseload, id: ReturnId) -> Stage {
  item = caseload.returns[id]
  if item.is_filed() { return :filed }
  if item.is_extended() { return :extended }
  if not item.has_documents() { return :documents }
  if not item.is_prepared() { return :preparation }
  if caseload.can_review(id) { :review } else { :held }
}
