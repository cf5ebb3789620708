form { gap: .6rem }
textarea { width: 100%; min-height: 4.2rem }
.add { justify-self: start }

.cost-fields, .duty-fields { display: grid; gap: .6rem; padding: .7rem; border: 1px solid var(--border); border-radius: var(--radius) }
.cost-fields > button { justify-self: start }
.pair { display: grid; grid-template-columns: repeat(2, minmax(0, 1fr)); gap: .6rem }
fieldset { gap: .3rem; margin: 0 }
.payer { display: grid; grid-template-columns: minmax(0, 1fr) 7rem; gap: 0 .6rem; align-items: center; min-height: 2.4rem; overflow-wrap: anywhere }
.payer :global(.field-error), .words { grid-column: 1 / -1 }
.duty-fields { grid-template-columns: minmax(0, 1fr) auto }
input:not([type=checkbox]), select { width: 100%; min-width: 0 }

.correction { padding-top: .7rem; border-top: 1px solid var(--border) }
