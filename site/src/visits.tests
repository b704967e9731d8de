// Ways to open the console, which the page's tests share.
import json
import test_tabs { BrowserTab, css, open_blank_tab, wait }
import ./rules/season { Move }

// The tests ask for the fewest futures that the page offers, to keep them quick.
pub const runs = 100

pub fn saved_text(moves: List<Move>, seed: Int) -> Text {
  `{"seed":` + "{seed}" + `,"moves":` + json.encode(moves) + "}"
}

// Opens a season after these moves, and waits for its forecast.
pub fn open_after(moves: List<Move>, seed: Int = 7) -> BrowserTab {
  tab = open_blank_tab()
  tab.store(:local, "futures", "{runs}")
  tab.store(:local, "season", saved_text(moves, seed))
  tab.visit("/")
  wait(100ms)
  tab
}

// Clicks, and waits for the forecast to catch up.
pub fn press(tab: BrowserTab, label: Str) {
  tab.click(label)
  wait(100ms)
}

pub fn text_of(tab: BrowserTab, selector: Str) -> Text { tab.texts(css(selector)).join(" | ") }

// The labels in `screen()` that stand between these marks, such as '[' and ']' for the buttons.
pub fn labels_between(tab: BrowserTab, opening: u8, closing: u8) -> List<Text> {
  screen = tab.screen()
  screen.split(opening).list()[1..].map(rest => Text(rest.cut(closing).0))
}

// The one percentage in an element's own style, which is how long a bar is drawn.
pub fn drawn_percent(tab: BrowserTab, selector: Str) -> Int {
  style = tab.attribute(css(selector), "style") else panic("it has no style")
  number =
    (style.cut(':').1 else "").cut('%').0.trim().to_float() else panic("it has no percentage")
  number.round().to_int_clamped(0, 1000)
}
