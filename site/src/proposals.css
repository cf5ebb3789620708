#proposals { scroll-margin-top: 5rem }
.proposal { display: grid; gap: .45rem; padding: .8rem; border: 1px solid var(--border); border-radius: var(--radius) }
.proposal.backed { border-color: var(--ring); background: color-mix(in oklab, var(--selected) 55%, var(--card)) }
.proposal > footer, .byline { display: flex; gap: .5rem; align-items: center; justify-content: space-between }
.proposal > footer button, .byline button { flex: none }
.earlier summary { font-size: .9rem }
.version { display: grid; gap: .3rem; margin-top: .6rem; padding-inline-start: .7rem; border-inline-start: 3px solid var(--border) }
.unable-to-vote { font-size: .9rem; overflow-wrap: anywhere }
.meter { display: flex; gap: 3px }
.meter span { flex: 1; height: .4rem; border-radius: 1rem; background: var(--accent) }
.meter .filled { background: var(--ring) }

.proposal-note { display: flex; gap: .5rem; align-items: center; padding-inline-start: 3.2rem; font-size: .9rem }
