.scroller { min-width: 0; overflow-x: auto }
ol { display: grid; grid-auto-flow: column; grid-auto-columns: 1fr; gap: 0; margin: 0; padding: 0; list-style: none }
li { display: flex; justify-content: center; min-width: 0; margin: 0; padding-inline: .2rem }
svg { display: block; width: 100%; height: 64px }
.lead, .cable, circle { stroke: var(--input); stroke-width: 1.5 }
circle { fill: var(--card) }
text { display: none; fill: var(--muted-foreground); font-size: .75rem; text-anchor: middle }
.center { stroke: var(--border); stroke-dasharray: 8 3 2 3 }
.pipe { stroke: var(--foreground); stroke-width: 6; stroke-linecap: round }

@media screen and (width >= 48rem) { .elevation { min-width: calc(var(--lines) * 7rem) } }

/* On paper or a phone the labels may not fit in one row, so they wrap, and the lines are numbered instead. */
@media print, (width < 48rem) {
  ol { grid-auto-flow: row; grid-template-columns: repeat(auto-fill, minmax(6.4rem, 1fr)); gap: .25rem; margin-bottom: .5rem }
  li { display: grid; justify-content: stretch; padding: 0 }
  .lead { display: none }
  text { display: inline }
}
