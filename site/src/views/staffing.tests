import test_tabs { css, role }
import ../forecast/outlook
import ../rules/calendar { april }
import ../rules/moves { until }
import ../rules/season { Move }
import ../rules/status
import ../visits { open_after, press, runs, text_of }

with test_tabs

test "each desk shows the hours that are ready for it" {
  tab = open_after(until(april(7)))
  caseload = season.replay(7, until(april(7))).office.caseload
  var to_prepare = 0, to_review = 0
  for id, item in caseload.returns {
    if status.stage_of(caseload, id) == :preparation {
      to_prepare += item.hours_left() - item.review_hours
    }

    if status.stage_of(caseload, id) == :review { to_review += item.hours_left() }
  }

  expect to_prepare > 0 and to_review > 0 and to_prepare != to_review
  expect tab.texts(css(".desk span"))
    == ["{to_prepare} h waiting, 10 h a day", "{to_review} h waiting, 5 h a day"]
}

test "an assistant is offered with wages and a gain, and adds review hours two days later" {
  tab = open_after(until(april(12)))
  gains = outlook.of(season.replay(7, until(april(12))).office, runs).hiring
    .map(it => words.gain(it.gain))

  // They would work the last eight days, at $90 and $120.
  expect tab.texts(css(".terms")) == ["Costs $720 · {gains[0]}", "Costs $960 · {gains[1]}"]
  press(tab, "Hire Office assistant")
  expect tab.texts(css(".terms"))[1] == "From Apr 14, for $960"
  expect tab.texts(css(".hiring button")) == ["Book", "Hire"]
  press(tab, "End day")
  expect text_of(tab, ".desk span").ends_with("5 h a day")
  press(tab, "End day")
  expect text_of(tab, ".desk span").ends_with("7 h a day")
}

test "it's too late to hire in the last two days" {
  tab = open_after(until(april(22)))
  expect tab.is_disabled("Hire Temp preparer")
  expect tab.texts(css(".terms"))[0] == "Couldn't start before the deadline"
}

test "a booking is shown with its date and wages, and can be moved, cancelled and undone" {
  set_time_limit(120s)
  tab = open_after([], seed: 22)
  starts = tab.texts(css(".hiring li:last-child option"))
  expect starts.size == 23 and starts[0] == "Mar 24 · $2,760" and starts[22] == "Apr 23 · $120"

  tab.type("Start for Office assistant", "Apr 5 · $1,800")
  expect tab.is_disabled("Undo")
  press(tab, "Book Office assistant")
  expect text_of(tab, ".booked") == "Booked from Apr 5, for $1,800"
  expect tab.texts(css(".terms"))[1].starts_with("To hire now instead: Costs $2,760")
  expect tab.is_disabled("Move Office assistant") and tab.count(css(".effect")) == 1
  expect text_of(tab, ".unplanned") == "Without the plan, about 13 would be late."

  tab.type("Start for Office assistant", "Apr 12 · $1,200")
  tab.click("Move Office assistant")
  expect text_of(tab, ".booked") == "Booked from Apr 12, for $1,200"
  tab.click("Undo")
  expect tab.value("Start for Office assistant") == "{april(5)}"
  tab.click("Cancel Office assistant")
  expect tab.count(css(".booked")) == 0

  tab.click(role(:tab, "Journal"))
  expect tab.texts(css(".decided")) == [
    "You booked the office assistant from Apr 5.",
    "You cancelled the office assistant's booking.",
  ]
}

test "a helper who's booked for April 5 is hired as April 1 ends" {
  set_time_limit(120s)
  tab = open_after([Move.decide(:replan(:book(:assistant, april(5))))] + until(april(1)), seed: 22)
  expect text_of(tab, ".today") == "Thursday, April 1" and tab.is_visible("Cancel Office assistant")
  tab.click("End day")
  expect tab.texts(css(".terms"))[1] == "From Apr 5, for $1,800" and tab.is_visible("Hired")
  expect not tab.is_visible("Cancel Office assistant")
}

test "on April 21 only April 23 can be booked, and on April 22 nothing can" {
  tab = open_after(until(april(20)), seed: 22)
  for start in ["Apr 23 · $90", "Apr 22 · $180"] { tab.type("Start for Temp preparer", start) }
  tab.click("End day")
  expect text_of(tab, ".hiring option") == "Apr 23 · $90 | Apr 23 · $120"
  expect tab.value("Start for Temp preparer") == "{april(23)}"
  tab.click("End day")
  expect tab.count(css(".booking")) == 0
}
