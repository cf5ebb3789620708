.heading { display: grid; gap: .5rem; margin-bottom: 1.5rem }
.heading h1, .related { overflow-wrap: anywhere }
.heading .badge { margin-inline-end: .5rem }
.back { display: inline-flex; gap: .3rem; align-items: center; justify-self: start; font-size: .9rem; text-decoration: none }
.conversation { display: grid; grid-template-columns: minmax(0, 1fr); gap: 1.1rem }

.unsaved { padding: 1rem; border-radius: var(--radius); background: var(--warning-soft); overflow-wrap: anywhere }
.unsaved:not(:has(:global(button))) { display: none }
