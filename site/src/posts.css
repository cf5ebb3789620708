.post { display: flex; gap: .7rem; align-items: start }
.post > :first-child { margin-top: .5rem }
.bubble { display: grid; gap: .25rem; flex: 1; min-width: 0; padding: .75rem 1rem; border: 1px solid var(--border); border-radius: var(--radius); background: var(--card) }
.bubble header { display: flex; flex-wrap: wrap; gap: 0 .6rem; align-items: baseline }
.bubble header :global(time) { font-size: .85rem }
.mine .bubble { background: color-mix(in oklab, var(--selected) 55%, var(--card)) }

.reply-form { gap: .7rem; max-width: none }
.reply-form textarea { width: 100% }
