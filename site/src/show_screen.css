.plan { min-width: 0 }
.hint { max-width: none }

/* A long total takes a row to itself, so that it can't run into the next. */
.stats { display: flex; flex-wrap: wrap }
.stats > div { flex: 1 1 7.5rem; min-width: min-content }
.stats dd:last-child { overflow-wrap: anywhere }

.tightest { color: var(--strain-ink); overflow-wrap: anywhere }
.show { display: grid; gap: 1.5rem; align-items: start }

@media screen and (width >= 64rem) {
  .show { grid-template-columns: 1fr 21rem }
  aside { position: sticky; top: 4.5rem; order: 1; max-height: calc(100dvh - 5.5rem); overflow-y: auto }
}

@media print { .tools, .hint, .plan :global([role=tablist]) { display: none } }
