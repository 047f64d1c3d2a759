/* Each tier is a row, below a first one that has only wires. In here, 1cqw is 1% of the drawing's width. */
.pieces { display: grid; grid-template: .6rem / 100%; container-type: inline-size; isolation: isolate }

/* In a drawing that's narrower than the width that they were stacked for, the pieces shrink with it. */
.place { --tier: var(--roomy-tier); --unit: min(1rem, 100cqw / var(--roomy-width)); display: contents }
.piece { position: relative; grid-area: calc(var(--tier) + 2) / 1; align-self: start; z-index: 1; display: grid; grid-template-columns: 100%; gap: 0; justify-items: center; margin-bottom: .5rem; padding: 0; translate: -50%; background: none; font-size: calc(.68 * var(--unit)); line-height: 1.3; break-inside: avoid }

/* The wire that a piece hangs by. A wide piece has one at each end. */
.wire { position: relative; grid-area: 1 / 1 / calc(var(--tier) + 2); border-left: 1px solid var(--input) }
.place:has(.breadth) .wire { border-right: 1px solid var(--input) }

.breadth { width: calc(var(--breadth) * 1cqw); height: .4rem; background: var(--ink); print-color-adjust: exact }
.body { display: grid; place-items: center; width: calc(2 * var(--unit)); aspect-ratio: 1; border-radius: .5rem; background: var(--tint); color: var(--ink); font-size: 1.1rem; print-color-adjust: exact }
.piece[aria-pressed=true] .body { outline: 2px solid var(--ring); outline-offset: 1px }
.caption { display: grid; grid-template-columns: 100%; justify-items: center; justify-self: start; width: calc(var(--roomy-label-width) * 1cqw); margin-left: calc(var(--roomy-label-left) * 1cqw); padding-inline: 1px }
.piece b, .piece small { background: var(--card); font-size: inherit; white-space: nowrap; print-color-adjust: exact }
.piece small { max-width: 100%; overflow: hidden; color: var(--muted-foreground); text-overflow: ellipsis }

.kind-light { --tint: var(--tint-1); --ink: var(--ink-1) }
.kind-scenery { --tint: var(--tint-2); --ink: var(--ink-2) }
.kind-drape { --tint: var(--tint-3); --ink: var(--ink-3) }
.kind-sound { --tint: var(--tint-4); --ink: var(--ink-4) }
.kind-video { --tint: var(--tint-5); --ink: var(--ink-5) }

@media screen and (width < 48rem) {
  .place { --tier: var(--narrow-tier); --unit: min(1rem, 100cqw / var(--narrow-width)) }
  .body { width: calc(1.5 * var(--unit)) }
  .caption { width: calc(var(--narrow-label-width) * 1cqw); margin-left: calc(var(--narrow-label-left) * 1cqw) }
  .piece small { text-align: center; white-space: normal; overflow-wrap: anywhere }
}
