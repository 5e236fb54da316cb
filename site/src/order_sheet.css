.sheet { display: grid; grid-template-columns: 1fr 2.4fr; gap: 2.5rem; align-items: start; margin-block-start: 2rem }
.sheet > * { min-width: 0 }
.held { margin-block-start: 1rem }
.asking { display: block }

/* Paper can't scroll, so a long name breaks in place of pushing the other columns off it. */
.sheet, .sheet :global(.wrap) { overflow-wrap: anywhere }
@media print { .sheet :global(.wrap) { min-width: 7rem } .sheet :global(tr) { break-inside: avoid } }

@media screen { .email { display: block; overflow-wrap: anywhere } }
@media (max-width: 52rem) { .sheet { grid-template-columns: 1fr; gap: 1.5rem } }
@media print { .sheet { grid-template-columns: 1fr; gap: 1rem } .sheet :global(.shelf) { display: none } }
