.welcome {
  --shelf-height: 56cqw;
  display: grid;
  grid-template-columns: minmax(0, 3fr) minmax(0, 2fr);
  gap: 4rem;
  align-items: center;
  max-width: 66rem;
  min-height: 100dvh;
  margin-inline: auto;
  padding: 2rem 1.25rem;
}

h1 { font-size: 2.6rem; line-height: 1.1; overflow-wrap: anywhere }
.lead { font-size: 1.1rem }

@media (max-width: 52rem) {
  .welcome { grid-template-columns: minmax(0, 1fr); gap: 1.5rem; align-content: start }
  h1 { font-size: 2rem }
}
