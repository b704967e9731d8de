import test_tabs { BrowserTab, css, role }
import ../rules/calendar { april, march }
import ../rules/moves { until }
import ../rules/season { Move }
import ../visits { open_after, press, text_of }

with test_tabs

test "yesterday's line counts the mail and the filings" {
  tab = open_after(until(april(21)))
  expect text_of(tab, ".yesterday")
    == "On Tuesday the mail brought 3 new documents, and the firm filed 2 returns."
}

test "a correction is announced, and the owners that it reopens go back to the reviewer" {
  tab = open_after(until(april(15)))
  expect tab.attribute(css("[data-return='18']"), "data-tone") == "filed"
  press(tab, "End day")
  expect text_of(tab, ".yesterday .corrected")
    == "Bright Dental corrected their equipment purchases, which reopened Bright Dental, Uma Abbott and Olga Gallo."

  // Bright Dental itself was reviewed again that same day.
  expect text_of(tab, ".tile:has(.stage b) .client") == "Uma Abbott | Olga Gallo"
  tab.click(css("[data-return='18']"))
  expect text_of(tab, ".about b") == "With the reviewer, after a correction"
}

test "the journal has the latest day first, and loses a decision that's undone" {
  tab = open_after(
    until(march(23)) + [Move.decide(:remind(0)), :decide(:hire(:assistant)), :decide(:extend([7]))]
  )
  tab.click(role(:tab, "Journal"))
  expect tab.texts(css(".day h3"))[..2] == ["Tuesday, March 23", "Monday, March 22"]
  expect tab.texts(css(".day li"))[..4] == [
    "You reminded Juniper Bakery.",
    "You hired the office assistant.",
    "You put Alder Mill, Femi Chen and Milo Ellis on extension.",
    "Eastgate Motors sent their bank statements.",
  ]
  press(tab, "Undo")
  expect tab.count(css(".decided")) == 2
}

test "a return that stays on extension isn't said to be reopened" {
  tab = open_after(until(march(29)), seed: 35)
  extend_and_end_day("Uma Vance", tab)
  sentence = "Pike Surveying corrected their inventory count, which reopened Pike Surveying."
  expect text_of(tab, ".yesterday .corrected") == sentence
  expect tab.texts(css(".day .corrected")).has(sentence)
}

test "no review is redone for a correction whose only return is on extension" {
  tab = open_after(until(april(6)), seed: 11)
  extend_and_end_day("Ada Amari", tab)
  expect tab.texts(css(".day .corrected"))
    .has("Ada Amari corrected their childcare receipts, but no review had to be redone.")
}

fn extend_and_end_day(client: Str, tab: BrowserTab) {
  tab.click(css(".tile .client", text: client))
  tab.click(css(".choices button", text: "Extend"))
  tab.click("Close")
  tab.click("End day")
  tab.click(role(:tab, "Journal"))
}
