// Small caseloads that the tests share.
import ./calendar { Day }
import ./caseload { Caseload }
import ./mail { Delivery }
import ./office { Office }
import ./tax_return { Document, Kind, ReturnId, TaxReturn }

// It has two documents, and takes four hours to prepare and two to review.
pub fn sample_return(client: Str, kind: Kind, needs: List<ReturnId> = []) -> TaxReturn {
  documents: List<Document> = [Document { paper: :bank }, Document { paper: :books }]
  TaxReturn { client, kind, last_year: :steady, documents, needs, prep_hours: 4, review_hours: 2 }
}

pub const mill = 0
pub const holdings = 1
pub const ada = 2
pub const ben = 3

// Ada owns part of Holdings, which owns part of the Mill. Ben has nothing to do with them.
pub fn small_firm() -> Caseload {
  var caseload = Caseload()
  _ = caseload.add(sample_return("Mill", :partnership))
  _ = caseload.add(sample_return("Holdings", :partnership, needs: [mill]))
  _ = caseload.add(sample_return("Ada", :personal, needs: [holdings]))
  _ = caseload.add(sample_return("Ben", :personal))
  caseload
}

pub const cora = 4

// The same firm, and Cora, who owns part of the Mill and part of Holdings.
pub fn firm_with_cora() -> Caseload {
  var caseload = small_firm()
  _ = caseload.add(sample_return("Cora", :personal, needs: [mill, holdings]))
  caseload
}

pub fn receive_all(edit caseload: Caseload, id: ReturnId) {
  for document in 0..caseload.returns[id].documents.size { caseload.receive(id, document, 0) }
}

// Does all that the rules allow toward filing a return.
pub fn push_through(edit caseload: Caseload, id: ReturnId) {
  receive_all(edit caseload, id)
  _ = caseload.prepare(id, 100)
  _ = caseload.review(id, 100, 1)
}

// Both documents of each of these sample returns.
pub fn mail_for(ids: [ReturnId]) -> List<Delivery> {
  ids.flat_map(id => [Delivery { id, document: 0 }, Delivery { id, document: 1 }])
}

// Lets the days go by with no mail, until this one's morning.
pub fn wait_until(edit office: Office, day: Day) {
  while office.today < day { office.work_day([]) }
}

// The small firm on this day's morning, if none of its clients has sent anything.
pub fn small_office_on(day: Day) -> Office {
  var office = Office(small_firm())
  wait_until(edit office, day)
  office
}

pub fn correction_for(id: ReturnId) -> List<Delivery> {
  [Delivery { id, document: 0, is_correction: true }]
}

// The hours that each return has had, such as "4+1" for four of preparation and one of review.
pub fn standings(office: Office) -> List<Text> {
  office.caseload.returns.map(item => "{item.prepared}+{item.reviewed}")
}
