.lines { display: grid; grid-template-columns: auto 1fr 1fr auto; gap: .4rem .75rem; align-items: center }
.lines > span { font-weight: 500 }
.lines input { width: 100% }
