import test_tabs { css }
import ../forecast/outlook
import ../rules/season
import ../rules/stage
import ../visits { days, open_after, press, runs, text_of }

with test_tabs

test "each desk shows the hours that are ready for it" {
  tab = open_after(days(12))
  caseload = season.replay(7, days(12)).office.caseload
  var to_prepare = 0, to_review = 0
  for id, item in caseload.returns {
    if stage.of(caseload, id) == :preparation {
      to_prepare += item.hours_left() - item.review_hours
    }

    if stage.of(caseload, id) == :review { to_review += item.hours_left() }
  }

  expect to_prepare > 0 and to_review > 0 and to_prepare != to_review
  expect tab.texts(css(".desk span"))
    == ["{to_prepare} h waiting, 10 h a day", "{to_review} h waiting, 5 h a day"]
}

test "an assistant is offered with wages and a gain, and adds review hours two days later" {
  tab = open_after(days(15))
  gains = outlook.of(season.replay(7, days(15)).office, runs).hiring.map(it => words.gain(it.gain))

  // They would work the last eight days, at $90 and $120.
  expect tab.texts(css(".terms")) == ["Costs $720 · {gains[0]}", "Costs $960 · {gains[1]}"]
  press(tab, "Hire Office assistant")
  expect tab.texts(css(".terms"))[1] == "From Apr 14, for $960"
  expect tab.count(css(".hiring button")) == 1
  press(tab, "End day")
  expect text_of(tab, ".desk span").ends_with("5 h a day")
  press(tab, "End day")
  expect text_of(tab, ".desk span").ends_with("7 h a day")
}

test "it's too late to hire in the last two days" {
  tab = open_after(days(23))
  expect tab.is_disabled("Hire Temp preparer")
  expect tab.texts(css(".terms"))[0] == "Couldn't start before the deadline"
}
