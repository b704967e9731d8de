import test_tabs { css }
import ../forecast/outlook
import ../rules/season
import ../visits { days, open_after, press, runs, text_of }

with test_tabs

const firm = season.replay(7, []).office

fn advised_names() -> List<Text> {
  outlook.of(firm, runs).reminders.map(it => firm.caseload.returns[it.id].client)
}

test "the best reminders are listed in order, each with its own figures" {
  tab = open_after([])
  advice = outlook.of(firm, runs).reminders
  expect tab.texts(css(".reminders strong")) == advised_names()
  expect tab.texts(css(".reminders .unblocks")) == advice.map(it => {
    "Unblocks {it.hours_unblocked.to_fixed(1)} hours · {words.gain(it.gain)}"
  })

  // The second is Juniper Bakery, which holds up two owners, a partnership and its three owners.
  expect tab.texts(css(".owes"))[1] == "Owes 2 documents, holding up 6 returns"
  expect tab.texts(css(".owes"))[3] == "Owes 1 document, holding up 3 returns"
}

test "two reminders use up the day's, and there are two more tomorrow" {
  tab = open_after([])
  names = advised_names()
  press(tab, "Remind {names[0]}")
  expect tab.is_visible("1 of 2 left today") and tab.count(css(".bell")) == 1
  press(tab, "Remind {names[1]}")
  expect tab.count(css(".reminders .badge")) == 2
  expect tab.count(css(".reminders .primary:disabled")) == 4
  press(tab, "End day")
  expect tab.is_visible("2 of 2 left today") and tab.count(css(".reminders .badge")) == 0
  expect not text_of(tab, ".reminders").contains(names[0])
}

test "a client who's been reminded leaves the list at once, before the forecast catches up" {
  tab = open_after([])
  names = advised_names()
  tab.click("Remind {names[0]}")
  expect tab.count(css(".stale")) == 1 and tab.count(css(".reminders .primary")) == 3
}

test "undo takes back today's reminder and its forecast, but not a day" {
  tab = open_after(days(1))
  before = text_of(tab, "main")
  expect tab.is_disabled("Undo")
  press(tab, css(".reminders li:first-child .primary"))
  expect text_of(tab, "main") != before
  press(tab, "Undo")
  expect text_of(tab, "main") == before and tab.is_disabled("Undo")

  press(tab, css(".reminders li:first-child .primary"))
  press(tab, "End day")
  expect tab.is_disabled("Undo")
}

test "a double click sends one reminder, though another row slides under the pointer" {
  tab = open_after(days(15))
  tab.double_click(css(".reminders li:nth-child(2) .primary"))
  expect tab.is_visible("1 of 2 left today")
}
