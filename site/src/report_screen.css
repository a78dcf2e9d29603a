.stats a { color: inherit; text-decoration: none }
.stats a:hover { text-decoration: underline }

.days { display: flex; gap: 3px; margin-block: 1rem .5rem; padding: 0; list-style: none }
.days > li { flex: 1; min-width: 0; margin: 0; text-align: center }
.bar { display: flex; flex-direction: column; justify-content: end; height: 14rem; border-bottom: 1px solid var(--input) }
.count, .date { display: flex; justify-content: center; color: var(--muted-foreground); font-size: .75rem }

.whole { background: var(--chart-1) }
.made-whole { background: color-mix(in oklab, var(--chart-1) 45%, var(--background)) }
.others { background: var(--warning-mark) }
.whole, .made-whole, .others { print-color-adjust: exact }
.legend { --gap: 1.25rem; font-size: .85rem }
.legend i { display: inline-block; width: .7rem; height: .7rem; margin-inline-end: .4rem; border-radius: 2px }
