.card { --gap: .7rem; align-content: start }
.card h2 { font-size: 1.2rem; overflow-wrap: anywhere }
.not-covered { background: var(--warning-soft) }
.open-revisit { max-width: none; overflow-wrap: anywhere }
.pledges { display: grid; grid-template-columns: repeat(auto-fill, minmax(min(22rem, 100%), 1fr)); gap: 1rem }

.totals { display: flex; flex-wrap: wrap; gap: .4rem 2rem; margin: 0 }
.totals dt { font-size: .85rem; font-weight: 400; color: var(--muted-foreground) }
.totals dd { margin: 0; font-size: 1.3rem; font-weight: 600; font-variant-numeric: tabular-nums }
