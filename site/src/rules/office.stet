// Everything that the firm knows today, and what its owner can do about it. Nothing in an Office
// says what a client will do next, which is why a forecast is given an Office and nothing else.
import json { Json }
import ./calendar { Day, deadline, last_extension_day, season_length }
import ./caseload { Caseload, rests_on, same_needs_rest_alike }
import ./mail { Delivery, is_recorded, open_mail, reopens }
import ./plan { Plan, PlanChange }
import ./staff { Help, Hire, hours_prepared, hours_reviewed }
import ./tax_return { ReturnId, TaxReturn, are_same_jobs }

pub const reminders_a_day = 2

// A reminder is on a client's mind for this many days, and they can't be sent another until then.
pub const reminder_days = 3

pub type Decision =
  | remind(ReturnId)
  | hire(Help)
  | extend(List<ReturnId>)
  | replan(PlanChange)
  | rush(ReturnId)
  | stop_rushing(ReturnId)

pub Decision is Json

pub type Office {
  pub readonly today: Day,
  pub readonly caseload: Caseload,
  // The days on which each return's client was reminded.
  pub readonly reminders: List<List<Day>>,
  pub readonly hires: List<Hire>,
  pub readonly plan: Plan = Plan {},
  pub readonly rushed: ReturnId? = none,
}
  // No return stands filed on figures that came or changed after it went out, or with a date before
  // that of a return that it needs.
  claim every item in @caseload.returns {
    if item.standing is :filed(day) {
      item.is_dated_by(day)
        and every need in item.needs { @caseload.returns[need].is_dated_by(day) }
    }
  }
  claim every item in @caseload.returns { item.is_dated_by(@today - 1) }
  claim @reminders.size == @caseload.returns.size
  // Each kind of help is hired once at most, so the reviewer never has more than seven hours a day.
  claim every help: Help { @hires.count(hire => hire.help == help) <= 1 }
  // Nobody who's hired is also booked, and no booking is left once it's too late to honor it.
  claim every help: Help {
    if @plan.bookings.start_of(help) is some(start) {
      @today + staff.days_to_start <= start <= deadline
        and every hire in @hires { hire.help != help }
    }
  }
  // Only an open return is ever rushed, and none is after the deadline.
  claim if @rushed is some(id) {
    id < @caseload.returns.size and @caseload.returns[id].standing is :open and @today <= deadline
  }
  claim every method { are_same_jobs(old @caseload.returns, @caseload.returns) }

pub fn Office.new(caseload: Caseload) -> Office {
  require caseload.returns.all(item => item.is_untouched())
  claim identical(result.caseload, caseload) and result.today == 0 and result.rushed is none

  Office { today: 0, caseload, reminders: caseload.returns.map(_ => List<Day>()), hires: [] }
}

pub fn Office.is_closed(self) -> Bool {
  claim result == (@today > deadline)

  @today == season_length
}

pub fn Office.filed_count(self) -> Int { @caseload.returns.count(item => item.is_filed()) }
pub fn Office.open_count(self) -> Int { @caseload.returns.count(item => item.is_open()) }
pub fn Office.extended_count(self) -> Int { @caseload.returns.count(item => item.is_extended()) }

pub fn Office.has_same_clients(self, other: Office) -> Bool {
  @caseload.returns.map(item => item.client) == other.caseload.returns.map(item => item.client)
}

pub fn Office.is_reminded(self, id: ReturnId, day: Day) -> Bool {
  @reminders[id].any(sent_on => sent_on <= day < sent_on + reminder_days)
}

pub fn Office.reminders_left(self) -> Int {
  reminders_a_day - @reminders.count(days => days.has(@today))
}

// Whether there's anything to ask this client for, leaving aside the day's limit on reminders.
pub fn Office.needs_reminder(self, id: ReturnId) -> Bool {
  item = @caseload.returns.get(id) else return false
  item.is_open() and not item.has_documents() and not @is_reminded(id, @today)
}

pub fn Office.hire_of(self, help: Help) -> Hire? { @hires.first_where(hire => hire.help == help) }

// Whether this helper has to be hired today, to start on the day that they're booked for.
pub fn Office.is_hire_due(self, help: Help) -> Bool {
  @plan.bookings.start_of(help) is some(start) and start == @today + staff.days_to_start
}

pub fn Office.can_book(self, help: Help, start: Int) -> Bool {
  claim result == (@today + 2 <= start <= deadline and every hire in @hires { hire.help != help })

  @hire_of(help) is none and @today + staff.days_to_start <= start <= deadline
}

pub fn Office.takes_extensions(self) -> Bool { @today <= last_extension_day }

// A day's mail is opened as that day ends, so the owner never had the chance to extend a return
// that was filed until the mail of the last day for extensions, or of a later one.
pub fn Office.can_extend(self, id: ReturnId) -> Bool {
  item = @caseload.returns.get(id) else return false
  is_in_time = @takes_extensions() or (item.unfiled_on is some(day) and day >= last_extension_day)
  item.is_open() and is_in_time and not @is_closed()
}

// Whether yesterday's mail has left a return to extend, though extensions have closed.
pub fn Office.has_newly_extendable(self) -> Bool {
  unfiled =
    @caseload.ids_where(id => @caseload.returns[id].unfiled_on is some(day) and day + 1 == @today)
  not @takes_extensions() and unfiled.any(id => @can_extend(id))
}

spec fn was_unfiled_late(item: TaxReturn) -> Bool {
  (item.unfiled_on else -1) >= last_extension_day
}

pub fn Office.allows(self, decision: Decision) -> Bool {
  spec items = @caseload.returns
  claim result == match decision {
    :remind(id) => @today <= deadline
      and id < items.size
      and items[id].standing is :open
      and any document in items[id].documents { document.received_on is none }
      and every sent_on in @reminders[id] { not (0 <= @today - sent_on < reminder_days) }
      and @reminders.count(days => days.has(@today)) < reminders_a_day
    :hire(help) => @today + staff.days_to_start <= deadline
      and every hire in @hires { hire.help != help }
    :extend(ids) => @today <= deadline and ids.size > 0 and every id in ids {
      id < items.size
        and items[id].standing is :open
        and (@today <= last_extension_day or was_unfiled_late(items[id]))
    }
    :replan(change) => @today <= deadline and @plan.after(change) != @plan and every help: Help {
      if @plan.after(change).bookings.start_of(help) is some(start) { @can_book(help, start) }
    }
    :rush(id) =>
      @today <= deadline and id < items.size and items[id].standing is :open and @rushed != id
    :stop_rushing(id) => @rushed == id
  }

  claim never panics

  if @is_closed() { return false }
  match decision {
    :remind(id) => @needs_reminder(id) and @reminders_left() > 0
    :hire(help) => @hire_of(help) is none and @today + staff.days_to_start <= deadline
    :extend(ids) => not ids.is_empty() and ids.all(id => @can_extend(id))
    :replan(change) => {
      wanted = @plan.after(change)
      wanted != @plan and Help.all.all(help => {
        start = wanted.bookings.start_of(help) else return true
        @can_book(help, start)
      })
    }
    :rush(id) => @caseload.returns.get(id) is some(item) and item.is_open() and @rushed != id
    :stop_rushing(id) => @rushed == id
  }
}

spec fn is_extended_with(ids: [ReturnId], before: [TaxReturn], after: [TaxReturn]) -> Bool {
  after.size == before.size and every id, was in before {
    is_swept_up = any source in ids { rests_on(before, id, source) }
    after[id] == if is_swept_up { TaxReturn { ..was, standing: :extended } } else { was }
  }
}

// Whether the rush is where it was, unless that return is no longer open or the deadline has
// passed.
spec fn is_rush_carried_over(before: Office, after: Office) -> Bool {
  is_on = before.rushed is some(id)
    and after.caseload.returns[id].standing is :open
    and after.today <= deadline
  after.rushed == if is_on { before.rushed } else { none }
}

// All that a decision does to an office, if it's allowed.
pub spec fn is_carried_out(decision: Decision, before: Office, after: Office) -> Bool {
  is_rush_right = match decision {
    :rush(id) => after.rushed == id
    :stop_rushing(_) => after.rushed is none
    :extend(_) => is_rush_carried_over(before, after)
    else => after.rushed == before.rushed
  }

  after.today == before.today and is_rush_right and match decision {
    :remind(reminded) => after.caseload == before.caseload
      and after.hires == before.hires
      and after.plan == before.plan
      and after.reminders.size == before.reminders.size
      and every id, days in before.reminders {
        after.reminders[id] == if id == reminded { days + [before.today] } else { days }
      }
    :hire(help) => after.caseload == before.caseload
      and after.reminders == before.reminders
      and after.plan == before.plan.after(:cancel(help))
      and after.hires.size == before.hires.size + 1
      and after.hires[..before.hires.size] == before.hires
      and after.hires[before.hires.size].help == help
      and after.hires[before.hires.size].starts_on == before.today + staff.days_to_start
    :extend(ids) => after.reminders == before.reminders
      and after.hires == before.hires
      and after.plan == before.plan
      and is_extended_with(ids, before.caseload.returns, after.caseload.returns)
    :replan(change) => after.caseload == before.caseload
      and after.reminders == before.reminders
      and after.hires == before.hires
      and after.plan == before.plan.after(change)
    :rush(_) | :stop_rushing(_) => after.caseload == before.caseload
      and after.reminders == before.reminders
      and after.hires == before.hires
      and after.plan == before.plan
  }
}

fn if_open(caseload: Caseload, rushed: ReturnId?) -> ReturnId? {
  id = try rushed
  if caseload.returns[id].is_open() { id } else { none }
}

// Returns false if the decision isn't allowed.
pub fn Office.decide(edit self, decision: Decision) -> Bool {
  claim result == old @allows(decision)
  claim if result { is_carried_out(decision, old self, self) } else { identical(self, old self) }

  // Once extensions have closed, a decision only touches a return that has lost its filing since,
  // and those that rest on it.
  spec before = old @caseload.returns
  claim if old @today > last_extension_day {
    every id, was in before {
      identical(@caseload.returns[id], was) or any source, item in before {
        item.is_open() and was_unfiled_late(item) and rests_on(before, id, source)
      }
    }
  }

  if not @allows(decision) { return false }
  match decision {
    :remind(id) => @reminders[id].push(@today)
    :hire(help) => {
      @hires.push(Hire { help, starts_on: @today + staff.days_to_start })
      @plan = @plan.after(:cancel(help))
    }
    :extend(ids) => {
      // One of these may already have been extended along with an earlier one.
      for done, id in ids {
        invariant is_extended_with(ids[..done], old @caseload.returns, @caseload.returns)

        proof same_needs_rest_alike(old @caseload.returns, @caseload.returns, id)
        if @caseload.returns[id].is_open() { @caseload.extend(id) }
      }

      @rushed = if_open(@caseload, @rushed)
    }
    :replan(change) => @plan = @plan.after(change)
    :rush(id) => @rushed = id
    :stop_rushing(_) => @rushed = none
  }

  true
}

// The office as it would be after a reminder, even if today's have all been sent.
pub fn Office.supposing_reminder(self, id: ReturnId) -> Office {
  claim is_carried_out(:remind(id), self, result)

  var office = copy self
  office.reminders[id].push(@today)
  office
}

pub fn Office.without_plan(self) -> Office {
  claim result.plan == Plan {} and result.today == @today and result.caseload == @caseload
  claim result.reminders == @reminders and result.hires == @hires and result.rushed == @rushed

  Office { ..self, plan: Plan {} }
}

// Opens the mail, does a day's work and moves on to the next morning.
pub fn Office.work_day(edit self, mail: [Delivery]) {
  require not @is_closed() and not Help.all.any(help => @is_hire_due(help))
  spec day = old @today
  spec before = old @caseload.returns
  claim @today == day + 1 and @reminders == old @reminders and @hires == old @hires
  claim @plan == old @plan and is_rush_carried_over(old self, self)
  claim is_recorded(mail, day, before, @caseload.returns)

  // A return that the mail reopens is only filed tonight if it was filed afresh today. No other
  // return loses its filing or any of its review.
  claim every id, was in before {
    now = @caseload.returns[id]
    if was.is_extended() {
      now.is_extended() and now.prepared == was.prepared and now.reviewed <= was.reviewed
    } else if was.is_filed() and not reopens(mail, before, id) {
      now.standing == was.standing
    } else {
      now.is_open() or now.standing == :filed(day)
    }
  }

  claim every id, was in before {
    reopens(mail, before, id) or @caseload.returns[id].reviewed >= was.reviewed
  }

  // Whatever is rushed or set aside, no preparation is ever lost.
  claim every id, was in before { @caseload.returns[id].prepared >= was.prepared }

  // Both queues follow the rush that the morning had.
  claim before staff.prepare_for(_, rushed, _) { rushed == old @rushed }
  claim before staff.review_for(_, rushed, _, _) { rushed == old @rushed }

  // A return is marked as having lost its filing just when the mail takes that away.
  claim every id, was in before {
    @caseload.returns[id].unfiled_on
      == if was.is_filed() and reopens(mail, before, id) { some(day) } else { was.unfiled_on }
  }

  // The owner never finds a filed return open again with no way to extend it, and once extensions
  // have closed, that chance lasts while it's open. Only the deadline's own mail comes too late.
  claim if day < deadline {
    every id, was in before {
      is_owed_a_chance =
        was.is_filed() or (day > last_extension_day and (old self).allows(:extend([id])))
      if is_owed_a_chance and @caseload.returns[id].is_open() { @allows(:extend([id])) }
    }
  }

  // The reviewer starts every reopened return from nothing, and has just today's hours for them
  // all.
  spec kept = range_list(0, before.size)
    .sum(id => if reopens(mail, before, id) { 0 } else { before[id].reviewed })
  spec most_reviewed = kept + staff.review_hours(old @hires, day)
  claim hours_reviewed(@caseload) <= most_reviewed
  claim hours_reviewed(@caseload) == most_reviewed
    or every id in 0..before.size { not @caseload.can_review(id) }

  spec most_prepared = hours_prepared(old @caseload) + staff.prep_hours(old @hires, day)
  claim hours_prepared(@caseload) <= most_prepared
  claim hours_prepared(@caseload) == most_prepared
    or every id in 0..before.size { not @caseload.can_prepare(id) }

  open_mail(edit @caseload, mail, @today)
  staff.prepare_for(edit @caseload, @rushed, staff.prep_hours(@hires, @today))
  staff.review_for(edit @caseload, @rushed, staff.review_hours(@hires, @today), @today)
  @rushed = if @today < deadline { if_open(@caseload, @rushed) } else { none }
  @today += 1
}
