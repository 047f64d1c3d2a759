.plan { min-width: 0 }
.tightest { color: var(--strain-ink) }
