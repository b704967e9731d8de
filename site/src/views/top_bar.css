header {
  position: sticky;
  top: 0;
  z-index: 5;
  display: flex;
  align-items: center;
  gap: 0.6rem 1.75rem;
  padding: 0.65rem max(1.25rem, (100% - 101.5rem) / 2);
  background: var(--ledger);
  color: #f4f1e9;
}

.title { flex: none; min-width: 13rem }
h1 { font: 600 0.72rem var(--font-sans); letter-spacing: 0.07em; text-transform: uppercase; color: #9fcfbf }
.today { font: 600 1.4rem/1.25 var(--font-heading) }
.buttons { display: flex; flex: none; gap: 0.35rem; margin-inline-start: auto }
.buttons .primary:enabled { background: #f3d789; color: #1d2a25; border-color: transparent }

.strip { flex: 1; min-width: 0; max-width: 52rem }
ol { display: flex; gap: 2px; margin: 0; padding: 0; list-style: none }

li {
  flex: 1;
  min-width: 0;
  margin: 0;
  border-radius: 3px;
  background: #ffffff21;
  font-size: 0.68rem;
  line-height: 1.35rem;
  text-align: center;
}

li:nth-child(5n):not(:last-child) { margin-inline-end: 5px }
li.cutoff { box-shadow: inset 0 -3px #edb54e }
li.deadline { box-shadow: inset 0 -3px #ff8f7a }
li.past { background: #00000030; color: #8aa79e }
li.now { background: #f4f1e9; color: #143d34; font-weight: 700 }

.strip p { display: flex; gap: 1rem; margin-top: 0.2rem; font-size: 0.75rem; white-space: nowrap }
.days-left { margin-inline-end: auto }
span.cutoff { color: #edb54e }
span.deadline { color: #ffab9b }

@media (max-width: 75rem) {
  header { flex-wrap: wrap }
  .strip { order: 1; flex-basis: 100%; max-width: none }
}

@media (max-width: 40rem) {
  header { gap: 0.25rem 0; padding: 0.5rem 0.75rem }
  .title { display: contents }
  h1 { flex: 1; font-size: 0.62rem; line-height: 1.25 }
  /* There's no room for the longest dates beside the buttons. */
  .today { order: 1; flex-basis: 100%; font-size: 1.05rem; line-height: 1.1 }
  .buttons { gap: 0 }
  .buttons .ghost { width: 2.1rem; min-width: 0; padding-inline: 0 }
  li { height: 0.6rem; font-size: 0 }
  .strip p { flex-wrap: wrap; gap: 0 0.6rem; font-size: 0.7rem }
}

/* In high contrast the bar isn't always dark, so the strip's tones have to follow the theme. */
@media (forced-colors: active) {
  ol, span.cutoff, span.deadline { forced-color-adjust: none; color-scheme: light dark }
  li, li.past { background: color-mix(in srgb, currentColor 13%, Canvas); outline: 1px solid; outline-offset: -1px }
  li.past { color: GrayText; outline-style: dotted }
  li.now { background: Highlight; color: HighlightText }
  li.cutoff { box-shadow: inset 0 -4px var(--shaky) }
  li.deadline { box-shadow: inset 0 -4px var(--bad) }
  span.cutoff { color: var(--shaky) }
  span.deadline { color: var(--bad) }
}
