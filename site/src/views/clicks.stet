// Double clicks.

// Stet drops the rest of a double click if it lands on another control. A button that turns into
// its opposite is still the same control, so it has to ask this. A key's press counts no clicks.
pub fn is_first(click: PointerEvent) -> Bool { click.click_count <= 1 }
