/* A container query can't read --lines, so the frame's font size stands for it. There, 1em is 1rem for each line. */
.frame { container-type: inline-size; font-size: calc(var(--lines) * 1rem) }
.elevation { font-size: var(--font-size) }

/* The labels wrap, and the lines are numbered. A drawing that scrolled instead could cut a weight short. */
ol { display: grid; grid-template-columns: repeat(auto-fill, minmax(6.4rem, 1fr)); gap: .25rem; margin: 0 0 .5rem; padding: 0; list-style: none }
li { display: grid; min-width: 0; margin: 0; padding: 0 }
.lead { display: none }
svg { display: block; width: 100%; height: 64px }
.lead, .cable, circle { stroke: var(--input); stroke-width: 1.5 }
circle { fill: var(--card) }
text { fill: var(--muted-foreground); font-size: .75rem; text-anchor: middle }
.center { stroke: var(--border); stroke-dasharray: 8 3 2 3 }
.pipe { stroke: var(--foreground); stroke-width: 6; stroke-linecap: round }

/* On a screen that has room for the labels in one row, each leads to its line. */
@media screen and (width >= 48rem) {
  @container (width >= 7em) {
    ol { grid-template-columns: none; grid-auto-flow: column; grid-auto-columns: 1fr; gap: 0; margin: 0 }
    li { display: flex; justify-content: center; padding-inline: .2rem }
    .lead { display: inline }
    text { display: none }
  }
}
