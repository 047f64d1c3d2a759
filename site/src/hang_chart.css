article { scroll-margin-top: 5rem; break-inside: avoid }

.pieces { --step: 4.3rem; position: relative; height: calc(var(--tiers) * var(--step) + .6rem); isolation: isolate }
.piece { --drop: calc(var(--tier) * var(--step) + .6rem); position: absolute; top: var(--drop); z-index: calc(1000 - var(--tier)); display: grid; grid-template-columns: 100%; gap: 0; justify-items: center; padding: 0; translate: -50%; background: none; font-size: .68rem; line-height: 1.3 }

/* The wire that a piece hangs by. */
.piece::before { content: ""; position: absolute; bottom: 100%; left: 50%; height: var(--drop); border-left: 1px solid var(--input); pointer-events: none }

.body { display: grid; place-items: center; width: 2rem; height: 2rem; border-radius: .5rem; background: var(--tint); color: var(--ink); font-size: 1.1rem; print-color-adjust: exact }
.piece[aria-pressed=true] .body { outline: 2px solid var(--ring); outline-offset: 1px }
.piece b, .piece small { background: var(--card); font-size: inherit; white-space: nowrap }
.piece small { max-width: 100%; overflow: hidden; color: var(--muted-foreground); text-overflow: ellipsis }

.kind-light { --tint: var(--tint-1); --ink: var(--ink-1) }
.kind-scenery { --tint: var(--tint-2); --ink: var(--ink-2) }
.kind-drape { --tint: var(--tint-3); --ink: var(--ink-3) }
.kind-sound { --tint: var(--tint-4); --ink: var(--ink-4) }
.kind-video { --tint: var(--tint-5); --ink: var(--ink-5) }

.chosen { padding: .5rem .75rem; border-radius: var(--radius); background: var(--selected) }
.chosen p { flex: 1 1 16rem }
.unsaved { background: var(--warning-soft) }
@media screen { article:has(.unsaved) { border: 1px dashed var(--warning-mark) } }
.movable .piece { cursor: ew-resize; touch-action: pan-y; user-select: none }

.checklist { columns: 2; font-size: .8rem; list-style: "☐  " }
.checklist li { margin: 0 }

@media screen and (width < 48rem) {
  .pieces { --step: 2rem }
  .body { width: 1.5rem; height: 1.5rem }
  .piece b, .piece small { display: none }
}
