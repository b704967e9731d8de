// What the firm can tell about each client's habit, from last year and from the mail so far.
import ../rules/habits { Habit }
import ../rules/office { Office }
import ../rules/tax_return { ReturnId }

// How likely it was that a client with this habit would have sent just what they did, when they
// did.
fn likelihood(office: Office, id: ReturnId, habit: Habit) -> F64 {
  var product = 1.0
  for document in office.caseload.returns[id].documents {
    for day in 0..office.today {
      chance = F64(habit.arrival_percent(day, office.is_reminded(id, day))) / 100.0
      if document.received_on == day {
        product *= chance
        break
      }

      product *= 1.0 - chance
    }
  }

  product
}

// The odds of each habit by Bayes' rule, in the order of `Habit.all`. They add up to one.
pub fn habit_odds(office: Office, id: ReturnId) -> List<F64> {
  prior = office.caseload.returns[id].last_year.next_year_odds()
  weights = Habit.all.map(habit => prior[Int(habit)] * likelihood(office, id, habit))
  total = weights.sum()
  weights.map(weight => weight / total)
}
