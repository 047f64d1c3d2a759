.gauge { display: grid; gap: .15rem; width: 100%; max-width: 9.5rem; padding: .45rem .55rem; border-radius: var(--radius); background: var(--strain-wash); font-variant-numeric: tabular-nums }
.gauge small { color: var(--muted-foreground); font-size: .72rem }
.gauge b { display: flex; flex-wrap: wrap; column-gap: .25rem; align-items: center; color: var(--strain-ink) }
.gauge.whole { display: flex; flex-wrap: wrap; grid-column: 1 / -1; column-gap: .75rem; align-items: center; max-width: none }
.whole .bar { flex: 1 1 6rem }

.bar { position: relative; display: block; height: .45rem; border-radius: 1rem; background: var(--accent); print-color-adjust: exact }
.fill { display: block; height: 100%; border-radius: inherit; background: var(--strain-mark); transition: width .15s }
.tick { position: absolute; inset-block: -2px; width: 1px; background: var(--muted-foreground) }

.usage { display: inline-grid; grid-template-columns: 5rem 3rem; gap: .5rem; align-items: center; font-variant-numeric: tabular-nums }

@media screen and (width < 48rem) { .gauge { padding-inline: .3rem } }
