@import "stet/look";

/* The crimson of a broken tulip, on the warm paper of an old tulip book. */
@palette { color: #9c1f3f; gray: warm }

:root {
  --font-heading: "Iowan Old Style", "Palatino Linotype", Palatino, Georgia, serif;
  --font-size: 15px;
  --paper: #efe6d2;
  --leaf: #a3bb90;
  --bloom: #a82648;
}

@media screen and (prefers-color-scheme: dark) {
  :root { --paper: #574b41; --leaf: #64805a; --bloom: #c43d60 }
}

h1 { font-size: 2.1rem }
h2 { font-family: var(--font-heading); font-size: 1.35rem; letter-spacing: 0 }
.brand { font-family: var(--font-heading) }
.year { font-family: var(--font-heading); font-variant-numeric: lining-nums; color: var(--primary-text) }

form:has(.beside-plate) { max-width: 62rem }
.fields { display: grid; gap: 1rem; grid-template-columns: repeat(auto-fit, minmax(9rem, 1fr)); align-items: start }

/* A variety's picture. */
.plate { position: relative; aspect-ratio: 4 / 5; overflow: hidden; border-radius: var(--radius); background: var(--paper) }
.beside-plate { display: grid; gap: 2.5rem; grid-template-columns: minmax(0, 19rem) minmax(0, 1fr); align-items: start }

@media (width < 48rem) {
  h1 { font-size: 1.7rem }
  .beside-plate { gap: 1.25rem; grid-template-columns: minmax(0, 1fr) }
  .beside-plate .plate { aspect-ratio: 3 / 2 }
}

tr:has(.own-place) { --row-background: color-mix(in srgb, var(--primary) 8%, var(--card)) }

/* Signing in. */
.sign-in { width: 100%; max-width: 24rem; margin-inline: auto }
.signed-out { visibility: hidden }
.sign-in-again { width: 26rem; border: 0; background: none; box-shadow: none }
.sign-in-again[open] { display: grid; gap: 1rem }
.sign-in-again > .row { order: -1 }
.sign-in-again::backdrop { background: var(--background) }
fieldset[name=code] { display: contents }
