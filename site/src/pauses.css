.time-out-button:enabled { background: var(--pause-soft); color: var(--pause) }
.time-out-note { flex-basis: 100%; text-align: end }

.pause { scroll-margin-top: 5rem; display: grid; gap: 1rem; margin: .4rem 0; padding: 1.1rem; border: 1px solid color-mix(in oklab, var(--pause) 28%, transparent); border-radius: calc(var(--radius) * 1.4); background: var(--pause-soft) }
.pause > header { display: flex; flex-wrap: nowrap; gap: .8rem; align-items: center }
.pause h2 { font-size: 1.15rem }
.pause header p { font-size: .92rem; color: var(--muted-foreground) }
.pause-mark { flex: none; display: grid; place-items: center; width: 2.5rem; height: 2.5rem; border-radius: 50%; background: var(--card); color: var(--pause) }
.running .pause-mark { background: var(--pause); color: var(--card) }

.pause-notice { display: flex; gap: .6rem; align-items: center; padding: .7rem 1rem; border-radius: var(--radius); background: var(--pause-soft); color: var(--pause) }
.pause-notice :global(svg) { flex: none }
.pause-notice a { color: inherit }
