@import "stet/look";

@palette { color: #0e6b7a }

:root {
  --font-heading: "Iowan Old Style", "Palatino Linotype", Palatino, Georgia, serif;
  --deep-water: linear-gradient(160deg, #11707f, #0a4557 55%, #082f41);
}

/* Signing in */
.porch { display: grid; min-height: 100dvh; grid-template-rows: auto 1fr }
.porch > aside { display: grid; gap: 1rem; align-content: center; padding: 2rem 1.5rem }
.porch > aside p { max-width: 28rem; font-size: 1.15rem }
.porch .school { max-width: 34rem; margin-block: 1.5rem .5rem }
.porch .school > .fish { width: 18% }
.porch .wordmark { display: flex; gap: .75rem; align-items: center; font: 700 2rem var(--font-heading) }
.porch .wordmark svg { width: 1.2em; height: 1.2em }
@media (min-width: 56rem) {
  .porch { grid-template: 1fr / 1fr 1fr }
  .porch > aside { padding: 4rem }
  .porch > main { align-self: center }
}
.sign-in { width: 100%; max-width: 24rem; margin-inline: auto }
.signed-out { visibility: hidden }
.sign-in-again { width: 26rem; border: 0; background: none; box-shadow: none }
.sign-in-again[open] { display: grid; gap: 1rem }
.sign-in-again > .row { order: -1 }
.sign-in-again::backdrop { background: var(--background) }
fieldset[name=code] { display: contents }

/* Parts that several screens have */
h2 { font-family: var(--font-heading); font-size: 1.35rem; letter-spacing: 0 }
main.flow > :is(h2, hgroup):not(:first-child) { margin-top: 2rem }
.water { background: var(--deep-water); color: #f0fafb }
.school { display: flex; gap: 2%; align-items: center }
.school > .fish { width: 14%; filter: brightness(1.3) }
.school > .fish:nth-child(odd) { translate: 0 -35% }
.school > .fish:nth-child(even) { translate: 0 35% }
:is(.derby-card, .species-card, .target, .requests > li, .winners, .catch) :is(h2, h3, p, dl) { margin-block: 0 }
dialog p { overflow-wrap: anywhere }
.form-card { max-width: 42rem }
.pair { display: grid; gap: 1rem; grid-template-columns: repeat(auto-fit, minmax(min(12rem, 100%), 1fr)) }
.facts { display: flex; flex-wrap: wrap; gap: .25rem 1.25rem }
.facts > span { display: inline-flex; gap: .4rem; align-items: center }
.facts svg { flex: none; opacity: .75 }

/* Marks and disputes on a fish */
.marks { display: flex; flex-wrap: wrap; gap: .2rem; grid-column: 1 / -1; margin-top: .2rem }
.marks .badge { flex: 0 1 auto; width: auto; height: auto; white-space: normal }
.disputes { display: grid; gap: .25rem; margin: 0; list-style: none; overflow-wrap: anywhere }

/* The list of derbies */
.derby-cards { display: grid; gap: 1rem; padding: 0; list-style: none; grid-template-columns: repeat(auto-fill, minmax(min(22rem, 100%), 1fr)) }
.derby-card { position: relative; display: grid; gap: .5rem; align-content: start; justify-items: start; margin: 0; padding: 0 1.25rem 1.25rem; overflow: hidden }
.derby-card .facts { color: var(--muted-foreground) }
.derby-card > .school { justify-self: stretch; justify-content: center; height: 6.5rem; margin: 0 -1.25rem .5rem }
.derby-card h2 { overflow-wrap: anywhere }
.derby-card h2 a { color: inherit; text-decoration: none }
.derby-card h2 a::after { content: ""; position: absolute; inset: 0 }
.derby-card:hover { border-color: var(--primary) }

/* Around a derby's screens */
.banner { display: flex; flex-wrap: wrap; gap: 1rem; align-items: center; justify-content: space-between; padding: 1.5rem 1.75rem; border-radius: calc(var(--radius) * 1.5) }
.banner > div { display: grid; gap: .5rem }
.banner h1 { font-size: clamp(1.4rem, 4vw, 2rem); color: inherit; overflow-wrap: anywhere }
.banner .phase { background: #ffffff24; color: inherit }
.banner .phase.success { background: #b9f3cf; color: #0b4226 }
.banner .phase.warning { background: #ffe3a3; color: #573a00 }
.lure { padding: .7rem 1.2rem; border: 0; background: #ffc545; color: #2b1d00; font-size: 1rem; font-weight: 700 }
.lure:hover { background: #ffd472; color: #2b1d00 }
.sections { display: flex; gap: .25rem; overflow-x: auto; box-shadow: inset 0 -1px var(--border) }
.sections a { display: flex; gap: .4rem; align-items: center; padding: .6rem .9rem; border-bottom: 3px solid transparent; color: var(--muted-foreground); font-weight: 600; text-decoration: none; white-space: nowrap }
.sections a:hover, .sections a[aria-current] { color: var(--foreground) }
.sections a[aria-current] { border-color: var(--primary) }

/* Drawings of fish */
.fish { display: block; flex: none; width: 100%; height: auto; fill: currentColor }
.fish .fins { opacity: .55 }
.fish .gill { fill: none; stroke: #fff; stroke-width: 1.2; stroke-linecap: round; opacity: .55 }
.fish .eye { fill: #10232b; stroke: #fff; stroke-width: 1 }
.fish.bass { color: #4c8a4a }
.fish.panfish { color: #de8436 }
.fish.perch { color: #c3a023 }
.fish.pike { color: #2d8f8a }
.fish.trout { color: #d2687a }
.fish.catfish { color: #6a7fa6 }
.fish.carp { color: #a0703f }
.fish-picker { display: grid; gap: .5rem; grid-template-columns: repeat(auto-fill, minmax(6rem, 1fr)) }
.fish-picker label { position: relative; display: grid; gap: .15rem; grid-template-columns: 1fr; align-content: start; justify-items: center; padding: .5rem; border: 1px solid var(--border); border-radius: var(--radius); font-size: .85rem; line-height: 1.2; text-align: center; cursor: pointer }
.fish-picker input { position: absolute; inset: 0; width: 100%; height: 100%; margin: 0; opacity: 0; cursor: inherit }
.fish-picker label:has(:checked) { border-color: var(--primary); box-shadow: 0 0 0 1px var(--primary); background: var(--accent) }
.fish-picker label:has(:focus-visible) { outline: 2px solid var(--ring); outline-offset: 2px }
.fish-picker > .field-error { grid-column: 1 / -1 }
.fish-picker .fish { max-width: 4.5rem }

/* Species */
.tiles { display: grid; gap: 1rem; padding: 0; list-style: none; grid-template-columns: repeat(auto-fill, minmax(clamp(9.5rem, 20vw, 13rem), 1fr)) }
.species-card { display: grid; gap: .6rem; align-content: start; margin: 0; overflow-wrap: anywhere }
.species-card > .fish { max-width: 10rem; margin-inline: auto }
.species-card dl { display: flex; flex-wrap: wrap; gap: .25rem 1.25rem }
.species-card dt { color: var(--muted-foreground); font-size: .8rem; font-weight: 400 }
.species-card dd { margin: 0; font-weight: 600 }
.steps { display: grid; gap: .5rem; max-width: 44rem }
.prose { white-space: pre-line; overflow-wrap: anywhere }

/* A fish on a measuring board */
.board { display: grid; grid-template: 1fr auto / minmax(0, 1fr); width: 100%; border-left: 4px solid #c99a3c; border-radius: 3px }
/* Every board has room for a fish as long as itself, so that boards side by side are alike. */
.board::before { content: ""; grid-area: 1 / 1; margin-top: 2px; aspect-ratio: 120 / 56 }
.on-board { grid-area: 1 / 1; align-self: end; padding-bottom: 2px; transition: width .3s }
.tape { position: relative; height: 1.5rem; background: repeating-linear-gradient(to right, transparent 0 calc(4% - 1px), #7a5a1880 0 4%) 0 0 / 100% 28% no-repeat, #f6d88a; color: #4a3508; font-size: .7rem; font-weight: 600; line-height: 1.85rem; white-space: nowrap }
.tape > span { position: absolute; inset-block: 0; padding-inline: .25rem; overflow: hidden }
.too-short { background: #b4472f30; border-right: 1px solid #b4472f; text-align: right }
.trophy-mark { border-left: 2px solid #7a5a18 }
.trophy-mark::before { content: "★" }

/* One catch, and its form */
.catch { display: grid; gap: 1.5rem 2.5rem; align-items: center; grid-template-columns: repeat(auto-fit, minmax(min(20rem, 100%), 1fr)) }
.catch h2 { font-size: 1.6rem }
.catch .tape { height: 2rem; font-size: .85rem; line-height: 2.5rem }
.particulars { display: grid; gap: .75rem 1.5rem; grid-template-columns: 1fr 1fr }
.particulars dt { color: var(--muted-foreground); font-size: .8rem; font-weight: 400 }
.particulars dd { margin: 0; font-weight: 600; overflow-wrap: anywhere }
.catch-form { width: 100%; max-width: 46rem; margin-inline: auto }
.catch-form input { width: 100% }
.catch-form > :not(footer) button + button { margin-inline-start: .5rem }
.partner-field, .members-field { display: grid; gap: .375rem; align-content: start }
.length-field { height: 4rem; font-size: 2rem; font-weight: 700 }
.preview { display: grid; gap: .35rem; max-width: 17rem; font-weight: 600 }
.preview:empty { display: none }

/* Standings */
.standings tr:has(.mine) { --row-background: color-mix(in oklab, var(--primary) 9%, var(--card)) }
@media (max-width: 40rem) { .standings tbody tr { padding-inline: .6rem } }
.winners { display: flex; gap: 1rem; align-items: center; padding: 1.25rem 1.75rem; border-radius: calc(var(--radius) * 1.5); background: linear-gradient(110deg, #ffd472, #fff0c9); color: #2b1d00 }
.winners svg { flex: none; width: 2.5rem; height: 2.5rem }
.winners h2 { color: inherit; font-size: 1.5rem; overflow-wrap: anywhere }
.angler-cell { display: flex; gap: .75rem; align-items: center; white-space: normal }
.angler-cell > div { display: grid; overflow-wrap: anywhere }
.angler-cell .name { font-size: 1.05rem; font-weight: 600 }
.angler-cell small { font-weight: 400 }
.place { display: grid; flex: none; place-items: center; width: 2rem; height: 2rem; border-radius: 50%; font: 700 1.05rem var(--font-heading) }
.place-1 { background: #ffc545; color: #2b1d00 }
.place-2 { background: #cfd8dd; color: #1d2a30 }
.place-3 { background: #e5ad80; color: #3a1d05 }
.total { font: 700 1.35rem var(--font-heading); font-variant-numeric: lining-nums tabular-nums }
.bag-strip { display: grid; gap: .4rem; width: 100%; margin: 0; padding: .25rem 0; list-style: none; grid-template-columns: repeat(5, minmax(0, 6.5rem)) }
.bag-strip li { display: grid; justify-items: center; align-content: start; min-height: 2.5rem; margin: 0; font-size: .85rem; line-height: 1.2 }
.bag-strip .fish { max-width: 3.75rem }
.bag-strip small { max-width: 100%; overflow: hidden; color: var(--muted-foreground); font-size: .7rem; line-height: 1.15; text-align: center; text-overflow: ellipsis; white-space: normal }
.bag-strip .marks { justify-content: center }
.bag-strip .badge { padding: .1rem .25rem; border-radius: .3rem; font-size: .65rem; line-height: 1.15; text-align: center }
.standings .bag-cell::before { display: none }
.open { border: 1px dashed var(--border); border-radius: var(--radius) }
.record { display: grid; gap: .15rem; align-content: start; height: 100%; color: inherit; text-decoration: none; overflow-wrap: anywhere }
.record:hover { border-color: var(--primary) }
.record .fish { max-width: 8rem; margin-bottom: .5rem }
.tiles > li { margin: 0 }

/* An angler's bag */
.bag-header h2 { font-size: 1.6rem }
.figures { display: flex; flex-wrap: wrap; gap: .5rem 2rem }
.figures dt { color: var(--muted-foreground); font-size: .8rem; font-weight: 400 }
.figures dd { margin: 0; font: 700 1.75rem/1.1 var(--font-heading); font-variant-numeric: lining-nums }
.bag { display: grid; gap: .75rem; padding: 0; list-style: none; grid-template-columns: repeat(auto-fit, minmax(9.5rem, 1fr)) }
.bag > li { margin: 0 }
.bag .card { display: grid; gap: .15rem; align-content: start; height: 100%; padding: .85rem; color: inherit; text-decoration: none; overflow-wrap: anywhere }
.bag .card:hover { border-color: var(--primary) }
.bag .board { margin-bottom: .5rem }
.bag .points { color: var(--primary-text); font-weight: 700 }
.bag .open { display: grid; place-items: center; min-height: 4rem; color: var(--muted-foreground) }
.target { display: flex; flex-direction: column; gap: .4rem; padding: 1rem; font-size: .9rem; overflow-wrap: anywhere }
.target .shortest { color: var(--primary-text); font: 700 2rem/1 var(--font-heading); font-variant-numeric: lining-nums }
.culled { display: inline-block }
.wanted .fish { opacity: .5 }
.for-team > span { display: inline-block }
.target .to-pass + .for-team { margin-top: 0 }
.target :is(.for-team, .to-pass) { margin-top: auto; padding-top: .5rem; border-top: 1px solid var(--border) }
.catches > li > .fish { width: 3.5rem }
.catches a { color: inherit; font-weight: 600 }
.catches > li { align-items: center }
.catches small { white-space: normal }
@media (max-width: 40rem) {
  .bag { gap: .4rem; grid-template-columns: 1fr }
  .bag .card { grid-template-columns: 4.5rem 1fr auto; gap: .75rem; align-items: center; padding: .4rem .75rem }
  .bag .board { margin: 0; border-left-width: 2px }
  .bag .tape { height: .4rem; font-size: 0 }
  .bag .open { min-height: 2.5rem }
  .targets { gap: .4rem; grid-template-columns: 1fr }
  .target { display: grid; gap: .1rem .75rem; grid-template-columns: 1fr auto; padding: .75rem }
  .target .board { display: none }
  .target .shortest { grid-area: 1 / 2 / span 3; align-self: center }
  .target :is(.for-team, .to-pass) { grid-column: 1; padding: 0; border: 0; color: var(--muted-foreground) }
  .banner { padding: 1rem }
  .banner .lure { width: 100% }
  .sections { gap: 0 }
  .sections a { position: relative; flex: 1 1 auto; flex-direction: column; gap: .1rem; padding: .4rem .1rem; font-size: min(.75rem, 2.9vw) }
  .sections svg { width: 1.25rem; height: 1.25rem }
  .sections .to-vouch { position: absolute; top: 0; left: 58% }
}

/* Vouching */
.to-vouch { min-width: 1.25rem; padding-inline: .3rem; border-radius: 1rem; background: #ffc545; color: #2b1d00; font-size: .78rem; line-height: 1.25rem; text-align: center }
.vouch-for-all { width: 100%; max-width: 24rem; min-height: 2.75rem }
.requests { display: grid; gap: 1rem; padding: 0; list-style: none; grid-template-columns: repeat(auto-fill, minmax(min(18rem, 100%), 1fr)) }
.requests > li { display: grid; gap: .5rem; align-content: start; margin: 0 }
.requests h3 a { color: inherit; font-size: 1.2rem; text-decoration: none }
.requests .row > button { flex: 1 1 auto; min-height: 2.75rem }

/* Every catch */
.logbook .row-link { display: inline-flex; gap: .6rem; align-items: center; color: inherit; font-weight: 600; vertical-align: middle }
.logbook .fish { width: 2.75rem }
.logbook .badges { display: grid; gap: .2rem; justify-items: start; padding-block: .25rem }
.logbook .marks { display: contents }
@media (max-width: 40rem) { .logbook .badges { justify-items: end } }

/* The list of changes */
.changes :is(div, .what, small) { white-space: normal; overflow-wrap: anywhere }
.reopened a { color: inherit; font-weight: 600 }

/* Teams */
/* A link to the heading would otherwise leave it under the bar at the top. */
.team-rules { scroll-margin-top: calc(var(--look-bars) + 1rem) }
.teams > li > div, .teams > li > div > small { white-space: normal; overflow-wrap: anywhere }
.members a { color: inherit }
.caught-by { max-width: 100%; font-size: .7rem; font-weight: 600; line-height: 1.15; text-align: center; white-space: normal; overflow-wrap: anywhere }
.teammate-notice { margin-bottom: 0; overflow-wrap: anywhere }
