.overhead { display: grid; grid-template-columns: fit-content(9rem) 1fr; gap: .15rem .75rem; align-items: end; margin: 0; padding: 1rem 1.25rem; border-radius: calc(var(--radius) * 1.5); background: radial-gradient(120% 110% at 58% 115%, #26357a, #0f1428 70%); print-color-adjust: exact }
a { overflow: hidden; color: #dfe5ff; font-size: .8rem; text-decoration: none; text-overflow: ellipsis; white-space: nowrap }
a:hover { text-decoration: underline }
.edge { max-width: none; margin: 0; grid-column: -2; color: #a3aede; font-size: .68rem; letter-spacing: .09em; text-align: center; text-transform: uppercase }
.front { display: flex; justify-content: space-between; margin-top: .4rem; padding-top: .5rem; border-top: 1px dashed #56629e }

.name { display: flex; flex-wrap: wrap; gap: .15rem .4rem; align-items: center; min-width: 0 }
.pill { padding-inline: .35rem; border: 1.5px solid var(--strain-mark); border-radius: 1rem; background: #0f1428; color: #fff; font-size: .72rem; font-weight: 600; line-height: 1.05rem; text-align: center }
.pill.strain-close, .pill.strain-over { background: var(--strain-mark); color: #0f1428 }

/* A container query can't read --roomy-width, so the font size stands for it. There, 1em is that width. */
.percentages { display: grid; grid-template-columns: 100%; container-type: inline-size; isolation: isolate; font-size: calc(var(--roomy-width) * 1rem) }

/* In a drawing that's narrower than both widths, the pills shrink with it. */
.line { --tier: var(--narrow-tier); --unit: min(1rem, 100cqw / var(--narrow-width)); --width: calc(var(--pill-width) * var(--unit)); display: grid; grid-area: 1 / 1; align-self: end }
@container (width >= 1em) { .line { --tier: var(--roomy-tier) } }
.line .pill { z-index: 1; width: var(--width); margin-left: clamp(0cqw, var(--x) * 1cqw - var(--width) / 2, 100cqw - var(--width)); padding: 0; font-size: calc(.72 * var(--unit)) }
.leader { width: 1px; height: calc(var(--tier) * 1.4rem + .5rem); margin: 0 0 -.3rem calc(var(--x) * 1cqw - .5px); background: #6f7cba }

.track { position: relative; height: .6rem }
.track > span { position: absolute; top: 50%; translate: -50% -50% }
.track > .pipe { height: 3px; translate: 0 -50%; background: #6f7cba }
.dot, .strip { background: #fff4d0; box-shadow: 0 0 8px 1px #ffe08a99 }
.dot { width: 7px; height: 7px; border-radius: 50% }
.strips { display: grid; grid-column: -2; grid-template-columns: 100%; margin-bottom: .5rem }
.strip { grid-area: calc(var(--tier) + 1) / 1; min-width: 2px; height: 4px; margin-block: 2px }

@media (width < 40rem) {
  .overhead { grid-template-columns: 1fr; padding-inline: .75rem }
}
