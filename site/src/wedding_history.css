.timeline { margin: 0; padding: 0; list-style: none; overflow-wrap: anywhere }

li { position: relative; margin: 0; padding-block-end: .9rem; padding-inline-start: 1.5rem }
small { display: block; color: var(--muted-foreground) }

/* A dot for each event, and a line down to the one before it. */
li::before, li:not(:last-child)::after { content: ""; position: absolute; background: var(--border) }
li::before { inset-inline-start: 0; top: .4em; width: 9px; height: 9px; border-radius: 50% }
li:not(:last-child)::after { inset-inline-start: 4px; top: calc(.4em + 9px); bottom: -.4em; width: 1px }
li:first-child::before { background: var(--primary) }
