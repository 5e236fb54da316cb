@import "stet/look";

@palette { color: #8a3b54; gray: warm }

:root {
  --font-heading: "Iowan Old Style", "Palatino Linotype", Palatino, Georgia, "Liberation Serif", serif;
  --font-size: 15px;
  --spacing: 4.25px;
}

h1, h2, .brand { font-family: var(--font-heading); font-weight: 500; letter-spacing: 0 }
h1 { font-size: 2.1rem; overflow-wrap: anywhere }
h2, .brand { font-size: 1.35rem }

.account-link { color: inherit; text-decoration: none; --gap: .5rem }
.as-typed { white-space: pre-line; overflow-wrap: anywhere }
.short-form { max-width: 28rem }

.sign-in { width: 100%; max-width: 24rem; margin-inline: auto }
.signed-out { visibility: hidden }
.sign-in-again { width: 26rem; border: 0; background: none; box-shadow: none }
.sign-in-again[open] { display: grid; gap: 1rem }
.sign-in-again > .row { order: -1 }
.sign-in-again::backdrop { background: var(--background) }
fieldset[name=code] { display: contents }

.form-dialog { width: 28rem; white-space: normal; text-align: start }
.form-dialog > h2 { margin-block-end: 1rem }
.pair { display: grid; grid-template-columns: 1fr 1fr; gap: 1rem; align-items: start }
.row-buttons { display: inline-flex }

/* A sample of a cover's material. Its color comes from the price list. */
.cloth {
  height: 5.5rem;
  border-radius: var(--radius);
  background-image:
    repeating-linear-gradient(0deg, #0000000a 0 1px, transparent 1px 3px),
    repeating-linear-gradient(90deg, #ffffff12 0 1px, transparent 1px 3px);
  box-shadow: inset 0 0 0 1px #00000018;
}

.stats dd { font-weight: 500 }
main.flow section { border-block-start: 1px solid var(--border) }

.list > li { align-items: center }

@media print { .screen-only { display: none } }

/* Says where an order stands, with the buttons that move it on. */
.banner { display: flex; flex-wrap: wrap; align-items: center; gap: .5rem }
.banner > p { flex: 1 1 20rem; max-width: none }
.banner strong { display: block }

/* A drawing and its price, beside the choices that make them. */
.order { display: grid; grid-template-columns: 5fr 6fr; gap: 2.5rem; align-items: start; max-width: none }
.order > * { min-width: 0 }
.order > :not(.preview, .fields) { grid-column: 1 / -1 }
.preview { display: grid; gap: 1rem }
.fields { --gap: 1.25rem }
.fields footer { display: flex; flex-wrap: wrap; gap: .5rem 1rem }

.stepper { display: flex; flex-wrap: wrap; gap: .4rem; margin-block-start: .35rem }
.stepper input { flex: 1; width: 3rem; text-align: center }

/* Once there's nothing left to choose, the price goes beside the drawing. */
.outcome .preview { grid-template: auto 1fr / 5fr 6fr; column-gap: 2.5rem }
.outcome .shelf { grid-row: span 2 }

@media (max-width: 52rem) {
  .order { grid-template-columns: 1fr; gap: 1.5rem }
  .outcome .preview { grid-template: none / 1fr }
}
