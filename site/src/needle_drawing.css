.needle { display: block; width: 100%; height: auto; print-color-adjust: exact }
.needle path { vector-effect: non-scaling-stroke }

.piece { fill: light-dark(#aab2c0, #8d96a8); stroke: light-dark(#4a5365, #d5dae4) }
.piece .groove { opacity: .45 }
.gap { fill: none; stroke: var(--muted-foreground); stroke-dasharray: 4 3 }
.gap .groove { display: none }
.short .piece .groove { opacity: .45 }
.gap { fill: var(--destructive-soft); stroke: var(--destructive); stroke-width: 1.5 }

.tally { display: grid; grid-template-columns: repeat(4, auto); justify-content: space-between; gap: .5rem; margin: 0 }
.tally dt { color: var(--muted-foreground); font-size: .85rem; font-weight: 400 }
.tally dd { margin: 0; font-weight: 600; font-variant-numeric: tabular-nums; white-space: nowrap }
.tally .danger dd { color: var(--destructive) }
