import test_tabs { css, wait }
import ../forecast/outlook
import ../rules/calendar { Day, april, march, the_end }
import ../rules/moves { id_of, until }
import ../rules/season { Move }
import ../visits { open_after, open_file, press, runs, text_of, tile }

with test_tabs

// The open returns that are on time in fewer than 60 of the 100 futures, with the worst first.
pub fn worst_on(day: Day) -> List<(Int, Text, Int)> {
  firm = season.replay(7, until(day)).office
  prospects = outlook.of(firm, runs).forecast.prospects
  var worst = List<(Int, Text, Int)>()
  for id, item in firm.caseload.returns {
    on_time = prospects[id].on_time()
    if item.is_open() and on_time < 60 {
      worst.push((on_time, item.client, item.prep_hours + item.review_hours))
    }
  }

  worst.sorted_by(it => it.0)
}

test "the longest shots are listed, and one is extended without a question" {
  tab = open_after([])
  worst = worst_on(march(22))
  (percent, client, hours) = worst[0]
  expect tab.texts(css(".long-shots strong")) == worst[..3].map(it => it.1)

  // The fee is $150 an hour, and 40% of that is $60.
  expect tab.texts(css(".long-shots small"))[0] == "{percent}% chance · gives up ${hours * 60}"
  press(tab, "Extend {client}")
  expect text_of(tab, ".tile[data-tone=extended] .client") == client
  expect not text_of(tab, ".long-shots").contains(client)
}

test "all the long shots are extended after a yes, and one undo brings them back" {
  tab = open_after(until(april(16)))
  worst = worst_on(april(16))
  label = "Extend all {worst.size} under 60%"
  expect tab.is_visible("Last day")
  press(tab, label)
  expect text_of(tab, "dialog")
    .contains("gives up ${worst.sum(it => it.2 * 60).with_commas()} in fees")
  press(tab, "Cancel")
  expect tab.count(css(".tile[data-tone=extended]")) == 0

  press(tab, label)
  press(tab, "Extend them")
  expect tab.texts(css(".tile[data-tone=extended] .client")).sorted()
    == worst.map(it => it.1).sorted()
  press(tab, "Undo")
  expect tab.count(css(".tile[data-tone=extended]")) == 0
}

test "nothing can be extended in the last week, if no filed return has been reopened in it" {
  tab = open_after(until(april(19)))
  expect tab.is_visible("Closed") and tab.count(css("[aria-label=Extend] button")) == 0
}

test "a double click extends one return, though another row slides under the pointer" {
  tab = open_after([])
  tab.double_click(css(".long-shots li:first-child > button"))
  expect tab.count(css(".tile[data-tone=extended]")) == 1
}

test "a return whose extension is undone isn't called a long shot for having been extended" {
  juniper = id_of("Juniper Bakery")
  tab = open_after([Move.decide(:extend([juniper]))])
  tab.click("Undo")
  expect not text_of(tab, ".long-shots").contains("Juniper Bakery")
  expect text_of(tab, "{tile(juniper)} .chance") == ""
  wait(100ms)
  expect text_of(tab, "{tile(juniper)} .chance") == "79%"
}

test "in the last week, the panel lists each reopened return with its chance and its cost" {
  tab = open_after(until(april(22)), seed: 2)
  clients: List<Text> = ["Pike Surveying", "Faye Ulrich", "Olga Ibarra", "Sam Yoon"]
  expect tab.texts(css("[aria-label=Extend] strong")) == clients and tab.is_visible("Until Apr 23")
  played = season.replay(2, until(april(22)))
  prospects = outlook.of(played.office, runs).forecast.prospects
  for at, client in clients {
    id = id_of(client, played)
    item = played.office.caseload.returns[id]
    chance = words.chance(F64(prospects[id].on_time()) / 100.0)
    cost = if at == 0 { "2,220" } else { "{(item.prep_hours + item.review_hours) * 60}" }
    expect tab.texts(css(".reopened small"))[at] == "{chance} chance · gives up ${cost}"
  }
}

test "a file offers Extend in the last week only if it's one of those" {
  tab = open_after(until(april(22)), seed: 2)
  open_file(tab, "Milo Eriksen")
  expect tab.count(css(".choices button", text: "Extend")) == 0
  open_file(tab, "Sam Yoon")
  press(tab, css(".choices button", text: "Extend"))
  expect text_of(tab, ".about b") == "On extension"
}

test "a reopened business takes all its owners with it, and keeps 60% of their fees" {
  set_time_limit(120s)
  tab = open_after(until(april(22)), seed: 2)
  press(tab, "Extend Pike Surveying")
  expect text_of(tab, "dialog").contains("Put 4 returns on extension?")
  expect text_of(tab, "dialog")
    .contains("Pike Surveying, Faye Ulrich, Milo Eriksen and Olga Ibarra, and gives up $2,220")
  press(tab, "Extend them")
  expect tab.texts(css(".reopened strong")) == ["Sam Yoon"]
  tab.reload()
  for _ in 0..2 { press(tab, "End day") }
  expect tab.texts(css(".outcome dd"))
    == ["34", "4", "10", "$0", "$46,830", "33", "0", "15", "$0", "$44,250"]
}

test "a late extension that's undone is listed again at once, and gets its chance with the forecast" {
  tab = open_after(until(april(22)), seed: 2)
  listed = tab.texts(css(".reopened li"))
  press(tab, "Extend Pike Surveying")
  press(tab, "Extend them")
  tab.click("Undo")
  expect tab.texts(css(".reopened small"))[0] == "gives up $2,220"

  // Only Sam Yoon had a chance in the last forecast.
  expect tab.count(css(".stale .reopened .forecasted")) == 1
  wait(100ms)
  expect tab.texts(css(".reopened li")) == listed
}

test "the panel leaves out a return that's filed again, or was reopened before April 16" {
  expect text_of(open_after(until(april(19)), seed: 52), ".reopened strong")
    == "Lantern Books | Dev Eriksen | Nora Ito | Tariq Amari | Jonas Haddad"
  expect not text_of(open_after(until(april(19)), seed: 1), ".reopened").contains("Jonas Joshi")
  expect open_after(until(april(23)), seed: 37).is_enabled("Extend Olga Doyle")
}

test "with no long shots left on April 16, the banner says so" {
  tab = open_after(until(april(16)))
  press(tab, "Extend the long shots")
  press(tab, "Extend them")
  expect text_of(tab, ".last-call") == "Extensions close today. No return's chance is under 60%."
}

test "the banner and the panel agree on how many long shots are left, down to none" {
  set_time_limit(120s)
  (left, sentence) = each(
    (2, "The forecast gives 2 returns less than a 60% chance."),
    (1, "The forecast gives 1 return less than a 60% chance."),
    (0, "No return's chance is under 60%."),
  )

  // These long shots have nothing to do with a business, so they stay open when all the rest are
  // extended.
  caseload = season.replay(7, until(april(16))).office.caseload
  worst = worst_on(april(16)).map(it => it.1)
  kept = worst.filter(
    client => caseload.returns.any(
      it => it.client == client and it.needs.is_empty() and not it.is_business()
    )
  )[..left]
  others = caseload.ids_where(
    id => caseload.returns[id].is_open() and not kept.has(caseload.returns[id].client)
  )
  tab = open_after(until(april(16)) + [Move.decide(:extend(others))])
  expect tab.count(css(".long-shots li")) == left
  expect text_of(tab, ".last-call .forecasted") == sentence
}

test "a banner counts the returns that can be extended after April 16, while there are any" {
  set_time_limit(120s)
  (seed, day, counted) = each(
    (52, april(16), ""),
    (52, april(19), "5 returns can still be extended,"),
    (7, april(19), ""),
    (37, april(23), "1 return can still be extended,"),
    (37, the_end, ""),
  )
  expect text_of(open_after(until(day), seed: seed), ".second-chance b") == counted
}

test "the banner goes when its last return is extended" {
  tab = open_after(until(april(23)), seed: 37)
  tab.click("Extend Olga Doyle")
  expect tab.count(css(".second-chance")) == 0
}

test "the banner is seen without scrolling, and leads to the panel" {
  set_time_limit(120s)
  tab = open_after(until(april(19)), seed: 52)
  tab.resize(each(1280, 360), 800)
  bar = tab.bounding_box(css("header.dark"))
  banner = tab.bounding_box(css(".second-chance"))
  expect bar.height <= banner.y and banner.y + banner.height <= 800.0

  press(tab, "Go to Extend")
  panel = tab.bounding_box(css("#extend"))
  expect bar.height <= panel.y and panel.y + panel.height <= 800.0
  expect tab.is_focused(css("#extend"))
}
