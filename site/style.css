@import "stet/look";

@palette { color: #0e6b7a }

:root {
  --font-heading: "Iowan Old Style", "Palatino Linotype", Palatino, Georgia, serif;
  --deep-water: linear-gradient(160deg, #11707f, #0a4557 55%, #082f41);
}

/* Signing in */
.porch { display: grid; min-height: 100dvh; grid-template-rows: auto 1fr }
.porch > aside { display: grid; gap: 1rem; align-content: center; padding: 2rem 1.5rem }
.porch > aside p { max-width: 28rem; font-size: 1.15rem }
.porch > main { align-self: center }
.porch .wordmark { display: flex; gap: .75rem; align-items: center; font: 700 2rem var(--font-heading) }
.porch .wordmark svg { width: 1.2em; height: 1.2em }
@media (min-width: 56rem) {
  .porch { grid-template: 1fr / 1fr 1fr }
  .porch > aside { padding: 4rem }
}
.sign-in { width: 100%; max-width: 24rem; margin-inline: auto }
.signed-out { visibility: hidden }
.sign-in-again { width: 26rem; border: 0; background: none; box-shadow: none }
.sign-in-again[open] { display: grid; gap: 1rem }
.sign-in-again > .row { order: -1 }
.sign-in-again::backdrop { background: var(--background) }
fieldset[name=code] { display: contents }

/* Parts that several screens have */
.water { background: var(--deep-water); color: #f0fafb }
.form-card { max-width: 42rem }
.pair { display: grid; gap: 1rem; grid-template-columns: repeat(auto-fit, minmax(min(12rem, 100%), 1fr)) }
.facts { display: flex; flex-wrap: wrap; gap: .25rem 1.25rem }
.facts > span { display: inline-flex; gap: .4rem; align-items: center }
.facts svg { flex: none; opacity: .75 }

/* The list of derbies */
.derby-cards { display: grid; gap: 1rem; padding: 0; list-style: none; grid-template-columns: repeat(auto-fill, minmax(min(22rem, 100%), 1fr)) }
.derby-card { position: relative; display: grid; gap: .5rem; align-content: start; justify-items: start; margin: 0 }
.derby-card h2 { font-size: 1.4rem }
.derby-card .facts { color: var(--muted-foreground) }
