@import "stet/look";

/* Indigo, as in dyed cloth, which leaves red, amber and green free to mean something. */
@palette { color: #35449c }

/* The desk may have a tablet, and Khmer letters need more room than Latin ones. */
:root { --font-size: 15px; --spacing: 4.25px }

/* The frame */
.account { flex-wrap: nowrap; justify-content: space-between }
.account a { display: flex; align-items: center; gap: .6rem; min-width: 0; color: inherit; text-decoration: none }
.account small { display: block; color: var(--muted-foreground) }
.small-form { max-width: 26rem }
.refusal { max-width: 34rem; margin: 12vh auto; padding-inline: 1rem; text-align: center }

/* Signing in */
.doorway { padding: 12vh 1rem 2rem }
.sign-in { width: 100%; max-width: 24rem; margin-inline: auto }
.signed-out { visibility: hidden }
.sign-in-again { width: 26rem; border: 0; background: none; box-shadow: none }
.sign-in-again[open] { display: grid; gap: 1rem }
.sign-in-again > .row { order: -1 }
.sign-in-again::backdrop { background: var(--background) }

/* Holds */
.bundle-check { flex-wrap: nowrap; align-items: start; max-width: 26rem }
.bundle-check .field-error { color: var(--destructive) }
.holds { display: grid; grid-template-columns: repeat(auto-fill, minmax(min(18rem, 100%), 1fr)); gap: 1rem; padding: 0; list-style: none }
.hold { height: 100%; align-content: start; border-top: 4px solid var(--destructive-fill); color: inherit; text-decoration: none }
.hold:hover { background: var(--muted) }
.hold h2 { font-size: 1.35rem }
.shortfall { display: flex; flex-wrap: wrap; justify-content: space-between; align-items: baseline; gap: .4rem }
.beside { flex-basis: 100% }
.steps { display: grid; gap: .5rem }

/* The desk */
.desk { display: grid; grid-template-columns: repeat(auto-fit, minmax(min(21rem, 100%), 1fr)); align-items: start; gap: 2rem; max-width: none }
.kept { display: contents }
.kept.alert { display: block }
.desk input { font-size: 1.15rem }
.desk .primary { width: 100%; min-height: 3rem; font-size: 1.05rem }
.piece-fields, .nearby-fields { display: grid; grid-template-columns: repeat(auto-fill, minmax(7.5rem, 1fr)); gap: .75rem }

/* However long the form gets, its verdict and its button stay in view: beside it, or else along the bottom, above a phone's nav. */
.desk-frame { container-type: inline-size; --nav-height: 0px }
.comparison { position: sticky; top: 4.5rem }
@media (width < 48rem) { .desk-frame { --nav-height: calc(3.5rem + env(safe-area-inset-bottom)) } }
@media (width < 66rem) { :root:has(.desk) { scroll-padding-bottom: 13rem } }
@container (width < 44rem) {
  .desk { display: flex; flex-direction: column; align-items: stretch; gap: 1rem }
  .comparison { display: contents }
  .decision { --gap: .5rem; position: sticky; bottom: var(--nav-height); z-index: 1; padding-block: .5rem; border-top: 1px solid var(--border); background: var(--background) }
}

/* A bundle's verdict. It has to be read from across a table, so it has an icon and words as well as a color. */
.verdict { display: flex; align-items: center; gap: 1.1rem; padding: 1.1rem 1.4rem; border-radius: calc(var(--radius) * 1.5); background: var(--secondary) }
.verdict > svg { flex: none; width: 2.6rem; height: 2.6rem }
.verdict h2 { font-size: 1.5rem; color: inherit }
.verdict p { max-width: 44rem }
.verdict.held { background: var(--destructive-fill); color: var(--destructive-foreground) }
.verdict.stale { background: var(--warning-soft); color: var(--warning) }
.verdict.clear { background: var(--success-soft); color: var(--success) }

/* A bundle's breakages and searches */
.note { white-space: pre-wrap; overflow-wrap: anywhere }
.entry > *, .verdict :is(h2, p), .search p { margin-block: 0 }
.entry > header { flex-wrap: nowrap; justify-content: space-between; align-items: start }
.search, .sought { padding: .8rem 1rem; border-radius: var(--radius); background: var(--muted) }
.search { display: grid; grid-template-columns: auto 1fr; gap: .75rem }
.search > svg { margin-top: .2rem }
.sought { --gap: .5rem }
.sought small { display: block }
.listed { display: flex; flex-wrap: wrap; gap: .4rem; margin: 0; padding: 0; list-style: none }
.listed > li { margin: 0; padding: .15rem .5rem; border: 1px solid var(--border); border-radius: var(--radius); background: var(--background); font-weight: 600; overflow-wrap: anywhere }
.outcome { display: grid; gap: .5rem; scroll-margin-block: 5rem }
.outcome p { margin: 0 }
.outcome b { display: inline-block; overflow-wrap: anywhere }
.named-heading > h3 { flex-grow: 1 }
.named > li { flex-wrap: wrap; gap: .5rem 1rem }
.named > li > :first-child { flex: 1 }
.named > li > .search { flex-basis: 100% }
.named a { font-weight: 600 }
.named small { white-space: normal; overflow-wrap: anywhere }
.pieces > li { gap: clamp(.6rem, 2vw, 1.25rem); align-items: center }
.pieces .number { min-width: 4.5rem; text-align: end }
.pieces small { white-space: normal; overflow-wrap: anywhere }
.pieces .strike { color: var(--warning) }
.hold-tag > h2 { font-size: 2rem; overflow-wrap: anywhere }

/* The log */
.period { display: flex; gap: .75rem }
.under { display: block; color: var(--muted-foreground) }
.nearby { max-width: 16rem; white-space: normal; font-weight: 400 }
.nearby a { position: relative; z-index: 1; margin-inline-end: .3rem; white-space: nowrap }
.day { display: flex; align-items: center; gap: .4rem; color: var(--muted-foreground) }
.day input { width: auto }

/* Equipment and people */
.figure { font-size: 2rem; font-weight: 650; line-height: 1.1; font-variant-numeric: tabular-nums }
.tolerance { min-width: 16rem }
.people > li { align-items: center; gap: .75rem }
.people .row { --gap: .4rem; margin-top: .3rem }
.people .you { width: 2.25rem; text-align: center }

@media (width < 40rem) {
  .period { width: 100% }
  .day { display: grid; flex: 1 }
  .day input { width: 100% }
  .verdict { align-items: start; gap: .75rem; padding: 1rem }
  .verdict > svg { width: 2rem; height: 2rem }
}

@media print {
  .screen-only, .account { display: none }
  .verdict.held { border: 6px solid; background: none; color: #000 }
  .verdict.held h2 { font-size: 3.5rem; text-transform: uppercase }
  .hold-tag + .hold-tag { break-before: page }
}
