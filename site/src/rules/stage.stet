// Where a return is today, in the words that the console uses.
import ./caseload { Caseload }
import ./tax_return { ReturnId }

pub table Stage | label: Str              | short_label: Str {
  documents     | "Waiting for documents" | "Documents"
  preparation   | "With the preparers"    | "Preparing"
  held          | "Held for a business"   | "Held"
  review        | "With the reviewer"     | "In review"
  filed         | "Filed"                 | "Filed"
  extended      | "On extension"          | "Extended"
}

pub fn of(caseload: Caseload, id: ReturnId) -> Stage {
  item = caseload.returns[id]
  if item.is_filed() { return :filed }
  if item.is_extended() { return :extended }
  if not item.has_documents() { return :documents }
  if not item.is_prepared() { return :preparation }
  if caseload.can_review(id) { :review } else { :held }
}
