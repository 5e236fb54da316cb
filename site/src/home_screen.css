.wedding-cards {
  display: grid;
  grid-template-columns: repeat(auto-fill, minmax(min(19rem, 100%), 1fr));
  gap: 2rem;
  padding: 0;
  list-style: none;
}

.wedding-cards a { display: grid; gap: .25rem; color: inherit; text-decoration: none }
.wedding-cards a:hover h2 { color: var(--primary-text) }
.wedding-cards h2 { margin-block-start: .6rem; overflow-wrap: anywhere }
.wedding-cards :global(.badge) { justify-self: start; margin-block-start: .25rem }
