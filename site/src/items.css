.cost { font-weight: 600 }
.item { display: flex; flex-wrap: wrap; gap: .3rem .6rem; align-items: center; margin: 0; padding-block: .4rem; border-top: 1px solid var(--border) }
.what { flex: 1 1 10rem; min-width: 0; overflow-wrap: anywhere }
.what strong { margin-inline-end: .3rem; font-weight: 600 }
.what small { display: block }
.funds { margin-inline-end: .3rem }
.standing { font-size: .9rem }
.answers { display: flex; gap: .5rem }
