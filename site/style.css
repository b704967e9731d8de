@import "stet/look";

/* Each view's own rules are in the sheet beside it. This one has what they share. */
@palette { color: #1d6b58; gray: warm }

:root {
  --font-heading: "Iowan Old Style", "Palatino Linotype", Charter, Georgia, "Liberation Serif", serif;
  --font-size: 14px;
  --paper: light-dark(#f4f1e9, #0f0e0c);
  --ledger: light-dark(#143d34, #10241f);
  --good: light-dark(#1d7a5f, #5ccba3);
  --shaky: light-dark(#9a6200, #edb54e);
  --bad: light-dark(#b93a26, #ff8f7a);
}

html, body { background: var(--paper) }
h1, h2, h3, p { margin: 0 }
h2, h3 { font-family: var(--font-heading) }

[data-tone] { --tone: var(--muted-foreground) }
[data-tone="safe"], [data-tone="filed"] { --tone: var(--good) }
[data-tone="shaky"] { --tone: var(--shaky) }
[data-tone="unlikely"] { --tone: var(--bad) }

:root:has(:modal) { overflow: hidden }

.panel {
  padding: 1.1rem 1.25rem;
  border: 1px solid var(--border);
  border-radius: 12px;
  background: var(--card);
  min-width: 0;
}

/* The last forecast stays up, a little faded, while the next is being run. */
.forecasted { transition: opacity 200ms }
.stale .forecasted { opacity: 0.6; transition-delay: 250ms }

/* High contrast removes backgrounds, and gives all text and borders one color. A graphic tells by its
   paint, so it keeps its tones, and takes the rest of its colors from the person's theme. */
@media (forced-colors: active) {
  .graphic {
    forced-color-adjust: none;
    color: CanvasText;
    --foreground: CanvasText;
    --muted-foreground: CanvasText;
    --border: CanvasText;
    --card: Canvas;
  }

  .graphic:focus-visible, .graphic :focus-visible { outline: 2px solid Highlight; outline-offset: 2px }
}

@media (prefers-reduced-motion: reduce) {
  * { transition: none !important; animation: none !important }
}
