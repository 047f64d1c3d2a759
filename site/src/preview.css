.preview { display: grid; grid-template-columns: repeat(auto-fill, minmax(6.9rem, 1fr)); gap: .35rem }
small { grid-column: 1 / -1 }
