.cover-samples {
  display: grid;
  grid-template-columns: repeat(auto-fill, minmax(min(11.5rem, 100%), 1fr));
  gap: 1.25rem;
  padding: 0;
  list-style: none;
}

.cover-samples li { display: grid; gap: .5rem; align-content: start }
.cover-samples .row { flex-wrap: nowrap; --gap: .25rem }
.cover-samples small { display: block; color: var(--muted-foreground) }
