// A day's mail, and what opening it does to the caseload.
import ./calendar { Day }
import ./caseload { Caseload, is_reopened, rests_on, same_needs_rest_alike }
import ./tax_return { ReturnId, TaxReturn, are_same_jobs }

// A document in the day's mail, which is either new or a correction of one that came before.
pub data Delivery { id: ReturnId, document: Size, is_correction: Bool = false }

// Whether the mail corrects a document of this return, or of any that it rests on.
pub spec fn reopens(mail: [Delivery], items: [TaxReturn], id: Int) -> Bool {
  any delivery in mail { delivery.is_correction and rests_on(items, id, delivery.id) }
}

spec fn brings(mail: [Delivery], id: Int, document: Int, is_correction: Bool) -> Bool {
  any delivery in mail {
    delivery.id == id and delivery.document == document and delivery.is_correction == is_correction
  }
}

// Whether the documents in the mail have been marked as received or corrected today, and no others.
pub spec fn is_recorded(
  mail: [Delivery],
  today: Day,
  before: [TaxReturn],
  after: [TaxReturn],
) -> Bool {
  are_same_jobs(before, after) and every id, item in before {
    every at, was in item.documents {
      now = after[id].documents[at]
      has_come = was.received_on is none and brings(mail, id, at, false)
      now.received_on == (if has_come { some(today) } else { was.received_on })
        and now.corrected_on
          == (if brings(mail, id, at, true) { some(today) } else { was.corrected_on })
    }
  }
}

pub fn open_mail(edit caseload: Caseload, mail: [Delivery], today: Day) {
  claim is_recorded(mail, today, old caseload.returns, caseload.returns)

  // Every correction reopens all that rest on it, and nothing else in the mail undoes any work.
  claim every id, was in old caseload.returns {
    now = caseload.returns[id]
    if reopens(mail, old caseload.returns, id) {
      is_reopened(was, now, today)
    } else {
      now == TaxReturn { ..was, documents: now.documents }
    }
  }

  // The mail never changes a return and leaves it filed.
  claim every id, item in caseload.returns {
    if item.is_filed() { item == (old caseload.returns)[id] }
  }

  for opened, delivery in mail {
    invariant is_recorded(mail[..opened], today, old caseload.returns, caseload.returns)
    invariant every id, was in old caseload.returns {
      now = caseload.returns[id]
      if reopens(mail[..opened], old caseload.returns, id) {
        is_reopened(was, now, today)
      } else {
        now == TaxReturn { ..was, documents: now.documents }
      }
    }

    if delivery.is_correction {
      // The mail so far hasn't changed which returns rest on this one.
      proof same_needs_rest_alike(old caseload.returns, caseload.returns, delivery.id)
      caseload.correct(delivery.id, delivery.document, today)
    } else {
      caseload.receive(delivery.id, delivery.document, today)
    }
  }
}
