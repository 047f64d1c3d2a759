.grow { flex: 1 }
textarea { width: 100% }

ol { display: grid; gap: 1.1rem; margin: 0; padding: 0; list-style: none }
li { display: grid; grid-template-columns: auto 1fr; gap: .75rem; margin: 0; overflow-wrap: anywhere }
p { margin: 0 }
.remark { width: fit-content; margin-block: .3rem; padding: .5rem .75rem; border-radius: var(--radius); background: var(--secondary); white-space: pre-line }

.mark { display: grid; place-items: center; width: 2rem; height: 2rem; border-radius: 50%; background: var(--secondary); color: var(--muted-foreground) }
.event-request { background: var(--selected); color: var(--primary-text) }
.event-signature { background: var(--success-soft); color: var(--success) }
.event-objection { background: var(--warning-soft); color: var(--warning) }
