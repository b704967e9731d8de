import test_tabs { css, role, wait }
import ../forecast/outlook
import ../rules/calendar { april, march, the_end }
import ../rules/moves { id_of, until }
import ../rules/season { Move }
import ../visits { open_after, press, runs, text_of }

with test_tabs

test "the list starts with the returns that are least likely to finish" {
  tab = open_after(until(march(29)))
  tab.click(role(:tab, "List"))
  firm = season.replay(7, until(march(29))).office
  prospects = outlook.of(firm, runs).forecast.prospects
  open = firm.caseload.ids_where(id => firm.caseload.returns[id].is_open())
  worst = open.sorted_by(id => prospects[id].on_time())[..10]
  expect tab.texts(css("td .client-link"))[..10]
    == worst.map(id => firm.caseload.returns[id].client)
  expect tab.texts(css("td b"))[9] == "{prospects[worst[9]].on_time()}%"
}

test "a search finds a business and those who wait for it, and a name opens its file" {
  tab = open_after([])
  tab.click(role(:tab, "List"))
  tab.type(css("input[type=search]"), "juniper")
  wait(1s)
  expect tab.texts(css("td .client-link")).sorted()
    == ["Gus Ortiz", "Ironwood Builders", "Juniper Bakery", "Kofi Doyle"]

  tab.type(css("input[type=search]"), "ironwood partnership")
  wait(1s)
  expect tab.texts(css("tbody td"))[2..]
    == ["Partnership", "Waiting for documents", "3", "Juniper Bakery", "17", "$2,550"]
  tab.click(css("td .client-link"))
  expect text_of(tab, ".file h2") == "Ironwood Builders"
}

test "nobody is listed as waiting for a business that's been filed" {
  tab = open_after(until(april(16)))
  tab.click(role(:tab, "List"))
  tab.type(css("input[type=search]"), "bright dental")
  wait(1s)
  expect tab.texts(css("td .client-link")) == ["Bright Dental"]
}

test "after the deadline the late returns come first, with their stages, and can be shown alone" {
  tab = open_after(until(april(23)), seed: 22)
  tab.click(role(:tab, "List"))
  expect tab.count(css("td", text: "Late")) == 0
  press(tab, "End day")
  expect tab.texts(css("td b")) == List.filled(17, Text("Late")) + List.filled(8, Text("On time"))
  expect tab.texts(css("tbody td"))[..4]
    == ["Orchard Realty", "Late", "Partnership", "Waiting for documents"]

  tab.click("Filter by Outcome")
  tab.click(css("label", showing: "Late"))
  returns = season.replay(22, until(the_end)).office.caseload.returns
  expect tab.texts(css("td .client-link"))
    == returns.filter(item => item.is_open()).map(item => item.client)

  // The filter doesn't hide the returns of the next season, none of which is late yet.
  tab.press("escape")
  press(tab, "Replay this season")
  expect tab.count(css("td .client-link")) == 25 and tab.count(css("td", text: "Late")) == 0
}

test "a return that's on extension isn't listed as late" {
  moves = [Move.decide(:extend([id_of("Ironwood Builders")]))] + until(the_end)
  tab = open_after(moves)
  tab.click(role(:tab, "List"))
  tab.type("Rows per page", "50")
  firm = season.replay(7, moves).office
  expect tab.texts(css("td b"))
    == List.filled(firm.open_count(), Text("Late"))
      + List.filled(4, Text("Extended"))
      + List.filled(firm.filed_count(), Text("On time"))
}

test "at 1280 px a fee is seen whole, with no scrolling sideways" {
  set_time_limit(120s)
  tab = open_after(until(the_end), seed: 22)
  tab.click(role(:tab, "List"))
  fee = css("tbody tr:first-child td:last-child")
  (cell, frame) = (tab.bounding_box(fee), tab.bounding_box(css(".data-table")))
  expect tab.texts(fee) == ["$2,700"]
  expect cell.x + cell.width <= frame.x + frame.width + 0.5
}

// The List is narrowest just past 768 px, where its cards end, and again at 1250 px, where the
// decisions move beside it.
test "every column fits, on a tablet or anything wider, early in the season and after it" {
  set_time_limit(120s)
  tab = open_after(until(each(march(22), the_end)), seed: each(7, 22))
  tab.click(role(:tab, "List"))
  tab.type("Rows per page", "50")
  for width in [768, 769, 1024, 1250, 1280, 1920] {
    tab.resize(width, 800)
    expect not tab.overflows_horizontally(css("html, .data-table, td"))
  }
}
