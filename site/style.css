@import "stet/look";

/* Indigo, as in dyed cloth, which leaves red, amber and green free to mean something. */
@palette { color: #35449c }

/* The desk may have a tablet, and Khmer letters need more room than Latin ones. */
:root { --font-size: 15px; --spacing: 4.25px }

.account { flex-wrap: nowrap; justify-content: space-between }
.account a { display: flex; align-items: center; gap: .6rem; min-width: 0; color: inherit; text-decoration: none }
.account small { display: block; color: var(--muted-foreground) }
.figure { font-size: 2rem; font-weight: 650; line-height: 1.1; font-variant-numeric: tabular-nums }
.small-form { max-width: 26rem }

.doorway { padding-block-start: 12vh }

.sign-in { width: 100%; max-width: 24rem; margin-inline: auto }
.signed-out { visibility: hidden }
.sign-in-again { width: 26rem; border: 0; background: none; box-shadow: none }
.sign-in-again[open] { display: grid; gap: 1rem }
.sign-in-again > .row { order: -1 }
.sign-in-again::backdrop { background: var(--background) }
