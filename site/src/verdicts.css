.verdict { display: grid; gap: .35rem; padding: .9rem 1.1rem; border-radius: var(--radius); background: var(--secondary); --tone: var(--muted-foreground) }
.decided { background: var(--success-soft); --tone: var(--success) }
.undecided { background: var(--warning-soft); --tone: var(--warning) }
.how { display: flex; gap: .4rem; align-items: center; font-size: .9rem; font-weight: 600; color: var(--tone) }
.prose { font: 1.15rem / 1.45 var(--font-heading) }
.names { font-size: .9rem; overflow-wrap: anywhere }
.settle { max-width: none }
.replaced { overflow-wrap: anywhere }
.revisit { justify-self: start; margin-top: .3rem }
