fieldset { min-width: 0; padding: 0; border: 0 }
legend { padding: 0; margin-block-end: .5rem }

.choices {
  display: grid;
  grid-template-columns: repeat(auto-fill, minmax(9.75rem, 1fr));
  gap: .5rem;
}

.choice {
  position: relative;
  display: flex;
  align-items: center;
  gap: .65rem;
  padding: .6rem .7rem;
  border: 1px solid var(--border);
  border-radius: var(--radius);
  background: var(--card);
  line-height: 1.3;
  overflow-wrap: anywhere;
  cursor: pointer;
}

.choice:hover { border-color: var(--primary) }
.choice:has(:checked) { border-color: var(--primary); box-shadow: 0 0 0 1px var(--primary) }
.choice:has(:focus-visible) { outline: 2px solid var(--ring); outline-offset: 3px }
.choice input { position: absolute; inset: 0; width: 100%; height: 100%; margin: 0; opacity: 0; cursor: inherit }
.choice small { display: block; color: var(--muted-foreground); font-weight: 400 }

.outline, .swatch { display: grid; place-items: center; flex: none; width: 28px }
.outline > span { max-height: 40px; border: 1.5px solid var(--muted-foreground); border-radius: 2px }
.swatch { height: 28px; border-radius: 50% }

.breakdown { display: grid; gap: .4rem; margin: 0 }
.breakdown > div { display: flex; justify-content: space-between; align-items: baseline; gap: 1rem }
.breakdown dt, .breakdown dd { margin: 0; color: inherit; font-size: inherit; font-variant-numeric: tabular-nums }
.total { padding-block-start: .5rem; border-block-start: 1px solid var(--border); font-weight: 600 }
.total dd { font: 500 1.6rem var(--font-heading) }
