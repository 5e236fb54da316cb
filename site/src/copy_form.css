.headroom { --gap: .6rem; padding: .9rem 1rem }
.private { display: flex; align-items: center; gap: .35rem; margin-inline-start: .5rem; color: var(--muted-foreground) }
.saving { text-align: end }
