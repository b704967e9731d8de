section.panel { display: grid; grid-template-columns: minmax(18.5rem, 1fr) 2fr; gap: 0.6rem 1.6rem; padding-bottom: 0.7rem }
.summary { display: flex; flex-direction: column; gap: 0.6rem }
h2 { font-size: 1.9rem; line-height: 1.12; font-weight: 500; letter-spacing: -0.01em }
em { font-style: normal; font-weight: 700; color: var(--bad) }
em.good { color: var(--good) }
.effect { margin-top: 0.4rem; font-size: 0.82rem }
.range, .unplanned { margin-top: 0.5rem; color: var(--muted-foreground) }

.figures {
  display: flex;
  justify-content: space-between;
  gap: 0.75rem;
  margin: auto 0 0;
  padding-top: 0.7rem;
  border-top: 1px solid var(--border);
}

dt { font-size: 0.75rem; font-weight: 400; color: var(--muted-foreground); white-space: nowrap }
dd { margin: 0; font: 600 1.35rem var(--font-heading); color: var(--foreground) }

@media (max-width: 50rem) {
  section.panel { grid-template-columns: 1fr }
  h2 { font-size: 1.6rem }
}
