// Ways to open the console, which the page's tests share.
import json
import test_tabs { BrowserTab, css, open_blank_tab, wait }
import ./rules/season { Move }
import ./rules/tax_return { ReturnId }

// The tests ask for the fewest futures that the page offers, to keep them quick.
pub const runs = 100

pub fn saved_text(moves: List<Move>, seed: Int) -> Text {
  `{"seed":` + "{seed}" + `,"moves":` + json.encode(moves) + "}"
}

// Opens a season after these moves, and waits for its forecast.
pub fn open_after(moves: List<Move>, seed: Int = 7) -> BrowserTab {
  tab = open_blank_tab()
  tab.store(:local, "futures", "{runs}")
  tab.store(:local, "season", saved_text(moves, seed))
  tab.visit("/")
  wait(100ms)
  tab
}

// Clicks, and waits for the forecast to catch up.
pub fn press(tab: BrowserTab, label: Str) {
  tab.click(label)
  wait(100ms)
}

// Opens a client's file from the Map, in place of any that's open.
pub fn open_file(tab: BrowserTab, client: Str) {
  if tab.count(css(".file")) > 0 { tab.click("Close") }
  tab.click(css("main .tile .client", text: client))
}

// The selector for a return's tile.
pub fn tile(id: ReturnId) -> Text { "[data-return='{id}']" }

pub fn text_of(tab: BrowserTab, selector: Str) -> Text { tab.texts(css(selector)).join(" | ") }

// The labels in `screen()` that stand between these marks, such as '[' and ']' for the buttons.
pub fn labels_between(tab: BrowserTab, opening: u8, closing: u8) -> List<Text> {
  screen = tab.screen()
  screen.split(opening).list()[1..].map(rest => Text(rest.cut(closing).0))
}

// The one percentage in an element's own style, which is how long a bar is drawn.
pub fn drawn_percent(tab: BrowserTab, selector: Str) -> Int {
  style = tab.attribute(css(selector), "style") else panic("it has no style")
  number =
    (style.cut(':').1 else "").cut('%').0.trim().to_float() else panic("it has no percentage")
  number.round().to_int_clamped(0, 1000)
}
