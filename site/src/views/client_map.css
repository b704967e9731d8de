h3 { margin: 0 0 0.5rem; font: 600 0.8rem var(--font-sans); color: var(--muted-foreground) }

.legend { display: flex; flex-wrap: wrap; align-items: baseline; gap: 0 0.7rem; margin-bottom: 0.2rem; font-size: 0.75rem; color: var(--muted-foreground) }
.legend h3 { flex: 1 1 20rem }
.legend .documents { margin-inline-end: 0.7rem }
.legend [data-tone] { color: var(--tone); font-weight: 600 }
.legend [data-tone]::before { content: "● " }

.webs { display: grid; grid-template-columns: repeat(auto-fill, minmax(min(18rem, 100%), 1fr)); gap: 0.6rem; margin-bottom: 1rem }

.family { display: grid; align-items: center; padding: 0.4rem 0.5rem; border-radius: 10px; background: var(--paper) }

.web {
  --row-height: 3.15rem;
  position: relative;
  height: calc(var(--rows) * var(--row-height));
}

.spot { position: absolute; top: calc(var(--row) * var(--row-height) + 0.15rem); left: 0 }
.spot.owner { left: auto; right: 0 }

svg { position: absolute; inset: 0; width: 100%; height: 100%; overflow: visible }
path { fill: none; stroke: var(--tone); stroke-width: 2; vector-effect: non-scaling-stroke; transition: stroke 400ms }
path[data-tone="filed"] { stroke: var(--input); stroke-width: 1 }
path[data-tone="extended"] { stroke-width: 1; stroke-dasharray: 3 3 }

.loners { display: grid; grid-template-columns: repeat(auto-fill, minmax(8.9rem, 1fr)); gap: 0.4rem }
