.day { display: grid; grid-template-columns: 10.5rem 1fr; gap: 0.3rem 1rem; padding-block: 0.7rem }
.day + .day { border-top: 1px solid var(--border) }
h3 { font-size: 1rem }
ul { columns: 21rem; margin: 0; padding: 0; font-size: 0.85rem }
li { display: flex; gap: 0.45rem; margin: 0; padding-block: 0.1rem; break-inside: avoid }
li :global(svg) { flex: none; margin-top: 0.2rem }

.arrived { color: var(--muted-foreground) }
.filed { color: var(--good) }
.corrected { color: var(--shaky); font-weight: 600 }

.yesterday { grid-column: 1 / -1; padding-top: 0.6rem; border-top: 1px solid var(--border); font-size: 0.85rem }

@media (max-width: 40rem) {
  .day { grid-template-columns: 1fr }
}
