.limit { display: grid; padding: .35rem .6rem; border-radius: var(--radius); background: var(--secondary); text-align: center }
