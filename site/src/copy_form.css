.headroom { --gap: .6rem; padding: .9rem 1rem }
.private { display: flex; align-items: center; gap: .35rem; color: var(--muted-foreground) }
.private :global(svg) { flex: none }
.saving { text-align: end }
