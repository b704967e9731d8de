// All of the firm's returns, and the only steps that can change them. The live season and every
// forecast go through these steps, so the claims here hold in both.
import ./calendar { Day }
import ./tax_return { Hours, ReturnId, TaxReturn }

pub type Caseload { pub readonly returns: List<TaxReturn> }
  // No return is filed before its documents are in and the returns that it needs are filed.
  claim every item in @returns {
    if item.is_filed() { item.has_documents() and are_filed(@returns, item.needs) }
  }
  // Nor is one filed before it's been prepared, and has had all of its review.
  claim every item in @returns {
    if item.is_filed() { item.is_prepared() and item.reviewed == item.review_hours }
  }
  claim every item in @returns {
    item.prepared <= item.prep_hours and item.reviewed <= item.review_hours
  }
  // A return only needs earlier ones, so no two can wait for each other.
  claim every id, item in @returns { item.needs.all(need => need < id) }

fn are_filed(returns: [TaxReturn], ids: [ReturnId]) -> Bool {
  ids.all(id => id < returns.size and returns[id].is_filed())
}

pub fn Caseload.new() -> Caseload { Caseload { returns: [] } }

// Takes on a return, with no work done on it, and gives its id.
pub fn Caseload.add(edit self, item: TaxReturn) -> ReturnId {
  require item.needs.all(need => need < @returns.size)

  @returns.push(TaxReturn { ..item, prepared: 0, reviewed: 0, standing: :open })
  @returns.size - 1
}

pub fn Caseload.can_prepare(self, id: ReturnId) -> Bool {
  item = @returns[id]
  item.is_open() and not item.is_prepared() and item.has_documents()
}

pub fn Caseload.can_review(self, id: ReturnId) -> Bool {
  item = @returns[id]
  item.is_open() and item.is_prepared() and item.has_documents() and are_filed(@returns, item.needs)
}

pub fn Caseload.receive(edit self, id: ReturnId, document: Size, today: Day) {
  if @returns[id].documents[document].received_on is none {
    @returns[id].documents[document].received_on = today
  }
}

// Works on a return for up to `available` hours, and gives the hours that it used.
pub fn Caseload.prepare(edit self, id: ReturnId, available: Hours) -> Hours {
  claim result <= available and @returns[id].prepared == old @returns[id].prepared + result

  if not @can_prepare(id) { return 0 }
  used = min(available, @returns[id].prep_hours - @returns[id].prepared)
  @returns[id].prepared += used
  used
}

// Reviews a return for up to `available` hours, and gives the hours that it used. A return is filed
// as its review ends, and there's no other way to file one.
pub fn Caseload.review(edit self, id: ReturnId, available: Hours, today: Day) -> Hours {
  claim result <= available and @returns[id].reviewed == old @returns[id].reviewed + result
  claim if old @can_review(id) and available >= old @returns[id].hours_left() {
    @returns[id].standing == :filed(today)
  }

  if not @can_review(id) { return 0 }
  edit item = @returns[id]
  used = min(available, item.review_hours - item.reviewed)
  item.reviewed += used
  if item.reviewed == item.review_hours { item.standing = :filed(today) }
  used
}
