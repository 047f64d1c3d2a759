.limit { display: grid; padding: .35rem .6rem; border-radius: var(--radius); background: var(--secondary); text-align: center }

@media (width < 48rem) {
  .limit { padding-inline: .2rem }
  .limit small { font-size: .72rem }
}
