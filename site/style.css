@import "stet/look";

@palette { color: #8a3b54; gray: warm }

:root {
  --font-heading: "Iowan Old Style", "Palatino Linotype", Palatino, Georgia, "Liberation Serif", serif;
  --font-size: 15px;
  --spacing: 4.25px;
}

h1, h2, .brand { font-family: var(--font-heading); font-weight: 500; letter-spacing: 0 }
h1 { font-size: 2.1rem }
h2, .brand { font-size: 1.35rem }

.account-link { color: inherit; text-decoration: none; --gap: .5rem }
.short-form { max-width: 28rem }

.sign-in { width: 100%; max-width: 24rem; margin-inline: auto }
.signed-out { visibility: hidden }
.sign-in-again { width: 26rem; border: 0; background: none; box-shadow: none }
.sign-in-again[open] { display: grid; gap: 1rem }
.sign-in-again > .row { order: -1 }
.sign-in-again::backdrop { background: var(--background) }
fieldset[name=code] { display: contents }
