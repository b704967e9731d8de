section.panel { display: flex; flex-direction: column; gap: 0.3rem; padding-block: 0.9rem 0.7rem }
/* A panel that's scrolled to has to clear the top bar. */
section.panel { scroll-margin-block: 9rem 1rem }
header { display: flex; align-items: baseline; justify-content: space-between; gap: 0.5rem }
h2 { font-size: 1.2rem }
.note { font-size: 0.8rem; font-weight: 600; color: var(--primary-text); white-space: nowrap }

section > :global(p) { font-size: 0.82rem; color: var(--muted-foreground) }
section :global(ul) { margin: 0; padding: 0; list-style: none }

section :global(li) {
  display: flex;
  align-items: center;
  justify-content: space-between;
  gap: 0.6rem;
  margin: 0;
  padding-block: 0.45rem;
  border-top: 1px solid var(--border);
}

section :global(li > :last-child) { flex: none }
section :global(small) { display: block; font-size: 0.78rem; line-height: 1.35 }
section :global(small b) { color: var(--foreground); font-weight: 600 }
