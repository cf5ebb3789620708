.thread-card { position: relative; display: flex; gap: 1.1rem; align-items: start }
.thread-card > div:last-child { display: grid; gap: .4rem; flex: 1; min-width: 0 }
.thread-card h2 { font-size: 1.2rem; overflow-wrap: anywhere }
.thread-card h2 a { color: inherit; text-decoration: none }
.thread-card h2 a::after { content: ""; position: absolute; inset: 0 }
.thread-card:hover { border-color: var(--ring) }
.thread-card .row { --gap: .4rem }
.thread-card p { font-size: .92rem }

.date-tile { flex: none; display: grid; width: 3.6rem; overflow: hidden; text-align: center; border-radius: var(--radius); background: var(--selected) }
.date-tile span { padding: .15rem; font-size: .72rem; font-weight: 600; letter-spacing: .06em; text-transform: uppercase; background: var(--primary); color: var(--primary-foreground) }
.date-tile strong { font: 600 1.6rem / 1.3 var(--font-heading) }
.date-tile small { padding-bottom: .25rem; font-size: .72rem; color: var(--muted-foreground) }

.how-it-works { display: grid; gap: .5rem; padding: .5rem 1rem; font-size: .92rem; color: var(--muted-foreground) }
.how-it-works h2 { color: var(--foreground) }
.how-it-works ol { display: grid; gap: .35rem; margin: 0; padding-inline-start: 1.2rem }
.first-steps { --gap: .5rem; margin-bottom: 1.5rem; background: var(--selected) }
.asked { max-width: none; overflow-wrap: anywhere }
