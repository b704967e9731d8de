.compare { width: min(34rem, 100% - 1rem); max-width: none }
header { display: flex; align-items: center; justify-content: space-between; gap: 0.5rem }
h2 { font-size: 1.6rem }
.verdict { font-size: 0.85rem; color: var(--muted-foreground) }
.verdict b { color: var(--foreground) }
.alert { display: flex; flex-wrap: wrap; align-items: center; justify-content: space-between; gap: 0.5rem }

small { display: block; font-weight: 400 }
.options :global(td) { padding-block: 0.3rem }
.options :global(td:last-child) { padding-inline: 0.25rem; text-align: end }
.options :global(td.wrap) { min-width: 0 }
.options :global(tr:has(.best)) { --row-background: color-mix(in srgb, var(--good) 12%, var(--card)) }

/* The rows stay rows on a phone, since figures are compared by reading down a column. */
@media (max-width: 40rem) {
  .compare { padding-inline: 0.75rem }
  .options :global(:is(th, td)) { padding-inline: 0.25rem; font-size: 0.8rem }
}
