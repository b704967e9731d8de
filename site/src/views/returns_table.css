b { color: var(--tone) }

/* The mark goes under the name, so that the column gets no wider. */
.returns :global(.rush-mark) { display: flex; width: fit-content }

/* The table's usual spacing is too wide for eight columns. Any narrower, and its rows are cards. */
@media (width > 48rem) {
  .returns :global(:is(th, td):not(:first-child)) { padding-inline-start: 0.4rem }
  .returns :global(:is(th, td):not(:last-child)) { padding-inline-end: 0.4rem }
  .returns :global(:is(th, td).numeric + :not(.numeric)) { padding-inline-start: 1.2rem }
  .returns :global(td.wrap) { min-width: 0 }
}
