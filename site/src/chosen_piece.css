.chosen { padding: .5rem .75rem; border-radius: var(--radius); background: var(--selected) }
.chosen p { flex: 1 1 16rem }
.unsaved { background: var(--warning-soft) }
