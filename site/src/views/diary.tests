import test_tabs { BrowserTab, css, role }
import ../rules/calendar { april, march }
import ../rules/moves { id_of, until }
import ../rules/season { Move }
import ../visits { open_after, open_file, press, text_of, tile }

with test_tabs

test "yesterday's line counts the mail and the filings" {
  tab = open_after(until(april(21)))
  expect text_of(tab, ".yesterday")
    == "On Tuesday the mail brought 3 new documents, and the firm filed 2 returns."
}

test "a correction is announced, and the owners that it reopens go back to the reviewer" {
  tab = open_after(until(april(15)))
  expect tab.attribute(css(tile(id_of("Uma Abbott"))), "data-tone") == "filed"
  press(tab, "End day")
  expect text_of(tab, ".yesterday .corrected")
    == "Bright Dental corrected their equipment purchases, which reopened Bright Dental, Uma Abbott and Olga Gallo."

  // Bright Dental itself was reviewed again that same day.
  expect text_of(tab, ".tile:has(.stage b) .client") == "Uma Abbott | Olga Gallo"
  open_file(tab, "Uma Abbott")
  expect text_of(tab, ".about b") == "With the reviewer, after a correction"
}

test "the journal has the latest day first, and loses a decision that's undone" {
  decisions: List<Move> = [
    :decide(:remind(id_of("Juniper Bakery"))),
    :decide(:hire(:assistant)),
    :decide(:extend([id_of("Alder Mill")])),
  ]
  tab = open_after(until(march(23)) + decisions)
  tab.click(role(:tab, "Journal"))
  expect tab.texts(css(".day h3"))[..2] == ["Tuesday, March 23", "Monday, March 22"]
  expect tab.texts(css(".day li"))[..4] == [
    "You reminded Juniper Bakery.",
    "You hired the office assistant.",
    "You put Alder Mill, Femi Chen and Milo Ellis on extension.",
    "Eastgate Motors sent their bank statements.",
  ]
  press(tab, "Undo")
  expect tab.count(css(".decided")) == 2
}

test "a return that stays on extension isn't said to be reopened" {
  tab = open_after(until(march(29)), seed: 35)
  extend_and_end_day(tab, "Uma Vance")
  sentence = "Pike Surveying corrected their inventory count, which reopened Pike Surveying."
  expect text_of(tab, ".yesterday .corrected") == sentence
  expect tab.texts(css(".day .corrected")).has(sentence)
}

test "no review is redone for a correction whose only return is on extension" {
  tab = open_after(until(april(6)), seed: 11)
  extend_and_end_day(tab, "Ada Amari")
  expect tab.texts(css(".day .corrected"))
    .has("Ada Amari corrected their childcare receipts, but no review had to be redone.")
}

fn extend_and_end_day(tab: BrowserTab, client: Str) {
  open_file(tab, client)
  tab.click(css(".choices button", text: "Extend"))
  tab.click("Close")
  tab.click("End day")
  tab.click(role(:tab, "Journal"))
}
