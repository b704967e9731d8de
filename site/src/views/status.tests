// What a return's tile, its file and the List each say of where it's got to.

import test_tabs { BrowserTab, css, role, wait }
import ../rules/calendar { april, the_end }
import ../rules/moves { id_of, until }
import ../rules/season { Season }
import ../visits { open_after, open_file, press, text_of, tile }

with test_tabs

// In season 65, the mail of April 19 undoes the one hour of review that he's had.
const gus = "Gus Ibarra"
const his_tile = tile(id_of(gus, Season(65)))

// The cells of his row in the List.
fn his_row(tab: BrowserTab) -> List<Text> {
  tab.click(role(:tab, "List"))
  tab.type(css("input[type=search]"), gus)
  wait(1s)
  tab.texts(css("tbody td"))
}

test "a return that loses part of its review is reopened, but can't be extended late" {
  set_time_limit(120s)
  tab = open_after(until(april(19)), seed: 65)
  expect text_of(tab, "{his_tile} .stage") == "In review"
  open_file(tab, gus)
  expect text_of(tab, ".file dd:last-child") == "1 of 2 h done"
  tab.click("Close")

  press(tab, "End day")
  expect text_of(tab, "{his_tile} .stage") == "Reopened"
  open_file(tab, gus)
  expect text_of(tab, ".about b, .file dd:last-child")
    == "Held for a business, after a correction | 0 of 2 h done"
  expect tab.count(css(".choices button", text: "Extend")) == 0
  tab.click("Close")
  extendable = tab.texts(css(".reopened strong"))
  expect extendable.has("Eastgate Motors") and not extendable.has(gus)
  expect his_row(tab)[2..4] == ["Personal", "Held for a business"]
}

test "after the deadline, a return can be both reopened and late" {
  tab = open_after(until(the_end), seed: 65)
  expect text_of(tab, "{his_tile} :is(.stage, .chance)") == "Reopened | Late"
  expect tab.attribute(css(his_tile), "data-tone") == "unlikely"
  open_file(tab, gus)
  expect text_of(tab, ".about b") == "Missed the deadline"
  tab.click("Close")
  expect his_row(tab)[..4] == [gus, "Late", "Personal", "With the reviewer"]
}
