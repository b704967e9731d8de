.rush { display: flex; align-items: center; gap: 0.4rem }
.rush button { flex: none }

.rush-mark {
  display: inline-flex;
  align-items: center;
  gap: 0.15em;
  padding: 0 0.5em 0 0.35em;
  border-radius: 1em;
  background: var(--foreground);
  color: var(--card);
  font: 700 0.7rem / 1.4 var(--font-sans);
  white-space: nowrap;
}

.rush-mark :global(svg) { width: 1em; height: 1em; fill: currentColor }
