.overhead { display: grid; grid-template-columns: fit-content(9rem) 1fr; gap: .15rem .75rem; align-items: center; margin: 0; padding: 1rem 1.25rem; border-radius: calc(var(--radius) * 1.5); background: radial-gradient(120% 110% at 58% 115%, #26357a, #0f1428 70%); print-color-adjust: exact }
a { overflow: hidden; color: #dfe5ff; font-size: .8rem; text-decoration: none; text-overflow: ellipsis; white-space: nowrap }
a:hover { text-decoration: underline }
.edge { max-width: none; margin: 0; grid-column: -2; color: #a3aede; font-size: .68rem; letter-spacing: .09em; text-align: center; text-transform: uppercase }
.front { display: flex; justify-content: space-between; margin-top: .4rem; padding-top: .5rem; border-top: 1px dashed #56629e }

.track { position: relative; height: 2.1rem; isolation: isolate }
.track > span { position: absolute; top: 50%; translate: -50% -50% }
.track > .pipe { height: 3px; translate: 0 -50%; background: #6f7cba }
.dot { width: 7px; height: 7px; border-radius: 50%; background: #fff4d0; box-shadow: 0 0 8px 1px #ffe08a99 }
.pill { min-width: 2.5rem; padding: .1rem .35rem; border: 1.5px solid var(--strain-mark); border-radius: 1rem; background: #0f1428; color: #fff; font-size: .72rem; font-weight: 600; text-align: center }

/* Where lines are so close that their pills overlap, the worse one is on top. */
.pill.strain-close, .pill.strain-over { z-index: 1; background: var(--strain-mark); color: #0f1428 }
.pill.strain-over { z-index: 2 }

@media (width < 40rem) {
  .overhead { grid-template-columns: 1fr; padding-inline: .75rem }
}
