section { display: grid; gap: 0.6rem }
h2 { font-size: 1.2rem }
h3 { font-size: 1rem }
.worth { font: 1.45rem/1.2 var(--font-heading) }
.worth b { color: var(--good) }
.worth b.loss { color: var(--bad) }
.muted, .judgment { font-size: 0.85rem }

.outcomes { display: grid; grid-template-columns: 1fr 1fr; gap: 0.5rem; margin-bottom: 0.3rem }
.outcome { padding: 0.6rem 0.7rem; border-radius: 9px; background: var(--paper) }
.squares { display: grid; grid-template-columns: repeat(8, 1fr); gap: 3px; margin-block: 0.4rem 0.6rem }
i { aspect-ratio: 1; border-radius: 3px; background: var(--tone) }
i[data-tone="extended"] { background: none; border: 1.5px dashed var(--tone) }

dl { display: grid; grid-template-columns: auto 1fr; gap: 0.1rem; margin: 0; font-size: 0.85rem }
dt { margin: 0; font-weight: 400; color: var(--muted-foreground) }
dd { margin: 0; text-align: end; font-weight: 600; color: var(--foreground) }
