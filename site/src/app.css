main {
  display: grid;
  grid-template: "headline aside" auto "books aside" 1fr / minmax(0, 1fr) 23.5rem;
  align-items: start;
  gap: 0.9rem;
  max-width: 104rem;
  margin-inline: auto;
  padding: 0.9rem 1.25rem 3rem;
}

.headline { grid-area: headline; display: grid; gap: 0.9rem }
.books { grid-area: books }
aside { grid-area: aside; display: grid; gap: 0.9rem }

@media (max-width: 78rem) {
  main { grid-template: "headline" "aside" "books" / minmax(0, 1fr) }
  aside { grid-template-columns: repeat(auto-fit, minmax(min(19rem, 100%), 1fr)) }
}

@media (max-width: 40rem) {
  main { padding-inline: 0.6rem }
}
