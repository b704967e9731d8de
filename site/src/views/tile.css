.tile {
  display: grid;
  grid-template-columns: 1fr auto;
  align-content: center;
  align-items: center;
  gap: 0 0.25rem;
  width: 100%;
  height: 2.85rem;
  padding: 0 0.5rem 3px;
  border: 1px solid color-mix(in srgb, var(--tone) 32%, var(--card));
  border-radius: 7px;
  /* The line along the bottom is as long as the return's chance. */
  background:
    linear-gradient(var(--tone), var(--tone)) 0 100% / var(--chance) 3px no-repeat,
    color-mix(in srgb, var(--tone) 8%, var(--card));
  font-size: 0.8rem;
  line-height: 1.3;
  text-align: start;
  transition: background 400ms, border-color 400ms, box-shadow 120ms;
}

.tile.lit, .tile:hover { box-shadow: 0 0 0 2px var(--tone) }
.tile[data-tone="filed"] { background: var(--card); border-color: var(--border); color: var(--muted-foreground) }
.tile[data-tone="extended"] { background: var(--card); border-style: dashed; color: var(--muted-foreground) }

/* A tile has no room to spare, so the mark sits on its top edge. */
.tile.rushed { position: relative; border-color: var(--foreground) }
.tile :global(.rush-mark) { position: absolute; top: -0.5rem; inset-inline-end: 0.35rem; line-height: 1.15 }

.client { grid-column: 1 / -1; overflow: hidden; text-overflow: ellipsis; white-space: nowrap }
.business .client { font-weight: 700 }
.stage { display: flex; align-items: center; gap: 0.3rem; font-size: 0.72rem; color: var(--muted-foreground) }
.stage b { color: var(--shaky) }
.chance { display: flex; font-weight: 700; color: var(--tone); font-variant-numeric: tabular-nums }
.bell { display: flex; color: var(--foreground) }

.dots { display: flex; gap: 2px }
i { width: 9px; height: 9px; border: 1.5px solid currentColor; border-radius: 50% }
i.in { background: currentColor }

.client-link { display: inline; width: auto; font: inherit; font-weight: 600; text-align: start }
.client-link:hover { text-decoration: underline; background: none }

@media (forced-colors: active) {
  .tile { border-color: var(--tone) }
  .chance, .stage b { color: inherit }
}
