import test_tabs { css }
import ../forecast/outlook
import ../rules/calendar { april }
import ../rules/moves { id_of, season_7, until }
import ../rules/season { Move }
import ../visits { drawn_percent, open_after, runs, text_of, tile }

with test_tabs

test "each open return's tile has its own chance, and the color for that" {
  tab = open_after(until(april(1)))
  firm = season.replay(7, until(april(1))).office
  prospects = outlook.of(firm, runs).forecast.prospects
  for id, item in firm.caseload.returns {
    expect text_of(tab, "{tile(id)} .client") == item.client

    // There are 100 futures, so a count of them is a percentage.
    percent = prospects[id].filed_on.sum()
    shown = if percent == 0 { "<1%" } else if percent == 100 { ">99%" } else { "{percent}%" }
    tone = if percent < 60 { "unlikely" } else if percent < 85 { "shaky" } else { "safe" }
    expect text_of(tab, "{tile(id)} .chance") == if item.is_filed() { "" } else { shown }
    expect drawn_percent(tab, tile(id)) == percent
    expect tab.attribute(css(tile(id)), "data-tone") == if item.is_filed() { "filed" } else { tone }
  }
}

test "a tile fills in a dot for each document that has come" {
  tab = open_after([])
  for id, item in season_7.office.caseload.returns {
    missing = item.documents.count(document => document.received_on is none)
    expect tab.count(css("{tile(id)} i:not(.in)")) == missing
  }
}

test "a link runs from a business to each return that waits for it" {
  (juniper, ironwood, xena) =
    (id_of("Juniper Bakery"), id_of("Ironwood Builders"), id_of("Xena Frost"))
  tab = open_after([Move.decide(:extend([ironwood]))])
  expect tab.count(css(".web path")) == 24
  expect tab.attribute(css("[data-link='{juniper}-{ironwood}']"), "d") == "M 22 1 V 3.5"
  expect tab.attribute(css("[data-link='{ironwood}-{xena}']"), "d")
    == "M 44 3.5 C 51 3.5 49 4.5 56 4.5"
  expect tab.count(css("path[data-tone=extended]")) == 3
}

test "pointing at a business lights up all that rest on it" {
  tab = open_after([])
  tab.hover(css(tile(id_of("Juniper Bakery"))))
  expect tab.count(css(".tile.lit")) == 7
  tab.hover(css(tile(id_of("Ironwood Builders"))))
  expect tab.count(css(".tile.lit")) == 4
  tab.hover(css("h1"))
  expect tab.count(css(".tile.lit")) == 0
}
