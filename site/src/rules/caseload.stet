// All of the firm's returns, and the only steps that can change them. The live season and every
// forecast go through these steps, so the claims here hold in both.
import ./calendar { Day }
import ./tax_return { Document, Hours, ReturnId, Standing, TaxReturn, are_same_jobs }

pub type Caseload { pub readonly returns: List<TaxReturn> }
  // No return is filed before its documents are in and the returns that it needs are filed.
  claim every item in @returns {
    if item.is_filed() { item.has_documents() and are_filed(@returns, item.needs) }
  }
  // Nor is one filed before it's been prepared, and has had all of its review.
  claim every item in @returns {
    if item.is_filed() {
      item.prepared == item.prep_hours and item.reviewed == item.review_hours
    }
  }
  claim every item in @returns {
    item.prepared <= item.prep_hours and item.reviewed <= item.review_hours
  }
  // A return only needs earlier ones, so no two can wait for each other.
  claim every id, item in @returns { item.needs.all(need => need < id) }
  // Nothing waits for a personal return.
  claim every item in @returns {
    every need in item.needs { @returns[need].kind != :personal }
  }
  // No return is left waiting for one that's been put on extension.
  claim every item in @returns { item.is_extended() or not has_extended(@returns, item.needs) }
  // No step can get around those rules by dropping a return, or a document or a business from one.
  claim every method except [add] { are_same_jobs(old @returns, @returns) }

fn are_filed(items: [TaxReturn], ids: [ReturnId]) -> Bool {
  claim result == every id in ids { id < items.size and items[id].standing is :filed(_) }

  ids.all(id => id < items.size and items[id].is_filed())
}

fn has_extended(items: [TaxReturn], ids: [ReturnId]) -> Bool {
  ids.any(id => id < items.size and items[id].is_extended())
}

pub fn Caseload.new() -> Caseload { Caseload { returns: [] } }

// Takes on a return, with no work done on it, and gives its id.
pub fn Caseload.add(edit self, item: TaxReturn) -> ReturnId {
  require item.needs.all(need => need < @returns.size and not @returns[need].is_extended())
  require item.needs.all(need => @returns[need].is_business())
  claim result == old @returns.size
  claim @returns == old @returns + [TaxReturn { ..item, prepared: 0, reviewed: 0, standing: :open }]

  @returns.push(TaxReturn { ..item, prepared: 0, reviewed: 0, standing: :open })
  @returns.size - 1
}

pub fn Caseload.ids_where(self, is_wanted: fn(ReturnId) -> Bool) -> List<ReturnId> {
  List.filled_by(@returns.size, id => ReturnId(id)).filter(is_wanted)
}

pub fn Caseload.can_prepare(self, id: ReturnId) -> Bool {
  claim result
    == (@returns[id].standing is :open
      and @returns[id].prepared < @returns[id].prep_hours
      and every document in @returns[id].documents { document.received_on is not none })

  item = @returns[id]
  item.is_open() and not item.is_prepared() and item.has_documents()
}

pub fn Caseload.can_review(self, id: ReturnId) -> Bool {
  claim result
    == (@returns[id].standing is :open
      and @returns[id].prepared == @returns[id].prep_hours
      and every document in @returns[id].documents { document.received_on is not none }
      and every need in @returns[id].needs { @returns[need].standing is :filed(_) })

  item = @returns[id]
  item.is_open() and item.is_prepared() and item.has_documents() and are_filed(@returns, item.needs)
}

spec fn differ_only_at(before: [TaxReturn], after: [TaxReturn], changed: Int) -> Bool {
  after.size == before.size and every id, item in before { id == changed or after[id] == item }
}

// A document that comes twice keeps its first date.
pub fn Caseload.receive(edit self, id: ReturnId, document: Size, today: Day) {
  spec was = old @returns[id]
  claim differ_only_at(old @returns, @returns, id)
  claim @returns[id] == TaxReturn { ..was, documents: @returns[id].documents }
  claim every at, paper in was.documents {
    is_new = at == document and paper.received_on is none
    @returns[id].documents[at]
      == if is_new { Document { ..paper, received_on: today } } else { paper }
  }

  if @returns[id].documents[document].received_on is none {
    @returns[id].documents[document].received_on = today
  }
}

// Works on a return for up to `available` hours, and gives the hours that it used.
pub fn Caseload.prepare(edit self, id: ReturnId, available: Hours) -> Hours {
  spec was = old @returns[id]
  claim result
    == if old @can_prepare(id) { min(available, was.prep_hours - was.prepared) } else { 0 }
  claim @returns[id].prepared == was.prepared + result
  claim @returns[id] == TaxReturn { ..was, prepared: @returns[id].prepared }
  claim differ_only_at(old @returns, @returns, id)

  if not @can_prepare(id) { return 0 }
  used = min(available, @returns[id].prep_hours - @returns[id].prepared)
  @returns[id].prepared += used
  used
}

// Reviews a return for up to `available` hours, and gives the hours that it used. A return is filed
// as its review ends, and there's no other way to file one.
pub fn Caseload.review(edit self, id: ReturnId, available: Hours, today: Day) -> Hours {
  spec was = old @returns[id]
  spec hours_left = was.review_hours - was.reviewed
  claim result == if old @can_review(id) { min(available, hours_left) } else { 0 }
  claim @returns[id].reviewed == was.reviewed + result
  claim @returns[id] == TaxReturn {
    ..was,
    reviewed: @returns[id].reviewed,
    standing: if old @can_review(id) and available >= hours_left {
      :filed(today)
    } else {
      was.standing
    },
  }

  claim differ_only_at(old @returns, @returns, id)

  if not @can_review(id) { return 0 }
  edit item = @returns[id]
  used = min(available, item.review_hours - item.reviewed)
  item.reviewed += used
  if item.reviewed == item.review_hours { item.standing = :filed(today) }
  used
}

// Whether a return is the source, or needs it through any number of others.
pub spec fn rests_on(items: [TaxReturn], id: Int, source: Int) -> Bool {
  claim if result { source <= id }
  decreases max(id, 0)

  if not (0 <= id < items.size) { return false }
  id == source or any need in items[id].needs { need < id and rests_on(items, need, source) }
}

pub proof fn same_needs_rest_alike(before: [TaxReturn], after: [TaxReturn], source: Int) {
  require are_same_jobs(before, after)
  claim every id in 0..before.size { rests_on(after, id, source) == rests_on(before, id, source) }
}

// Says of each return whether it rests on the source.
pub fn Caseload.downstream(self, source: ReturnId) -> List<Bool> {
  claim result.size == @returns.size
  claim every id in 0..@returns.size { result[id] == rests_on(@returns, id, source) }

  var marks = List<Bool>()
  for id, item in @returns {
    marks.push(id == source or item.needs.any(need => marks[need]))
  }

  marks
}

// The returns that rest on this one, apart from itself.
pub fn Caseload.dependents(self, source: ReturnId) -> List<ReturnId> {
  marks = @downstream(source)
  @ids_where(id => marks[id] and id != source)
}

fn reopen(edit item: TaxReturn, today: Day) {
  if item.is_filed() { (item.standing, item.unfiled_on) = (:open, today) }
  if item.reviewed > 0 { item.has_lost_review = true }
  item.reviewed = 0
}

// A reopened return is open, unless it's on extension, and has all of its review still to come. Its
// preparation stands.
pub spec fn is_reopened(before: TaxReturn, after: TaxReturn, today: Day) -> Bool {
  after.standing == (if before.standing is :extended { Standing.extended } else { Standing.open })
    and after.reviewed == 0
    and after.prepared == before.prepared
    and after.has_lost_review == (before.has_lost_review or before.reviewed > 0)
    and after.unfiled_on
      == (if before.standing is :filed(_) { some(today) } else { before.unfiled_on })
}

// A corrected document undoes the review of its own return, and of every return that rests on that.
pub fn Caseload.correct(edit self, source: ReturnId, document: Size, today: Day) {
  require @returns[source].documents[document].received_on is not none
  claim @returns.size == old @returns.size
  claim every id, item in @returns {
    if rests_on(old @returns, id, source) {
      is_reopened((old @returns)[id], item, today)
    } else {
      identical(item, (old @returns)[id])
    }
  }

  // The correction is dated, and no document goes missing or comes in by it.
  claim every id, item in old @returns {
    every at, paper in item.documents {
      is_corrected = id == source and at == document
      @returns[id].documents[at]
        == if is_corrected { Document { ..paper, corrected_on: today } } else { paper }
    }
  }

  // A return that was filed isn't stranded. The reviewer can take it up again as soon as the
  // returns that it needs are filed.
  claim every id, item in old @returns {
    if item.is_filed() and rests_on(old @returns, id, source) {
      @can_review(id) == are_filed(@returns, item.needs)
    }
  }

  claim if old @returns[source].is_filed() { @can_review(source) }

  marks = @downstream(source)
  @returns[source].documents[document].corrected_on = today
  for id, is_marked in marks {
    if is_marked { reopen(edit @returns[id], today) }
  }
}

// Nothing that rests on an extended return could be filed in time, so those are extended with it.
pub fn Caseload.extend(edit self, source: ReturnId) {
  require @returns[source].is_open()
  claim @returns.size == old @returns.size
  claim every id, item in @returns {
    if rests_on(old @returns, id, source) {
      item == TaxReturn { ..(old @returns)[id], standing: :extended }
    } else {
      identical(item, (old @returns)[id])
    }
  }

  // An extension never takes back a return that's been filed.
  claim every id, item in old @returns {
    if item.is_filed() { @returns[id].is_filed() }
  }

  for id, is_marked in @downstream(source) {
    if is_marked { @returns[id].standing = :extended }
  }
}
