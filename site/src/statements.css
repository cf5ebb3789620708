.statement-form, .statement { padding: 1rem; border-radius: var(--radius); background: var(--card) }
.statement-form { max-width: none }
.statement-form textarea { width: 100%; min-height: 9rem }
.statement-form footer { justify-content: start }
.sealed { display: flex; gap: .4rem; align-items: center; color: var(--pause) }

/* Side by side and the same size, since none of them came first. */
.statements { display: grid; grid-template-columns: repeat(auto-fit, minmax(min(16rem, 100%), 1fr)); gap: .75rem }
.statement { display: grid; gap: .6rem; align-content: start }
.statement header { display: flex; gap: .55rem; align-items: center }
