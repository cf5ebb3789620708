#proposals { scroll-margin-top: 5rem }
.proposal { display: grid; gap: .45rem; padding: .8rem; border: 1px solid var(--border); border-radius: var(--radius) }
.proposal.backed { border-color: var(--ring); background: color-mix(in oklab, var(--selected) 55%, var(--card)) }
.byline { display: flex; gap: .5rem; align-items: center; justify-content: space-between }
.byline button { flex: none }
.unable-to-vote { font-size: .9rem; overflow-wrap: anywhere }

.proposal-note { display: flex; gap: .5rem; align-items: center; padding-inline-start: 3.2rem; font-size: .9rem }
