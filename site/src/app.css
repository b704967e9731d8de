main {
  display: grid;
  gap: 1rem;
  max-width: 92rem;
  margin-inline: auto;
  padding: 1rem 1.25rem 3rem;
}
