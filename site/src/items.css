.cost { font-weight: 600 }
.items { display: grid; margin: 0; padding: 0; list-style: none }
.item { display: flex; flex-wrap: wrap; gap: .3rem .6rem; align-items: center; margin: 0; padding-block: .4rem; border-top: 1px solid var(--border) }
.what { flex: 1 1 10rem; min-width: 0; overflow-wrap: anywhere }
.what strong { margin-inline-end: .3rem; font-weight: 600 }
.funds { margin-inline-end: .3rem }
