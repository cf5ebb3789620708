.meter { display: flex; gap: 3px }
.meter span { flex: 1; height: .4rem; border-radius: 1rem; background: var(--accent) }
.meter .filled { background: var(--ring) }
footer { display: flex; gap: .5rem; align-items: center; justify-content: space-between }
footer button { flex: none }
