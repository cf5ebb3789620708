.timeline { --gap: .6rem }
svg { width: 100%; height: 20px; overflow: visible }
rect, circle { fill: var(--color) }
circle { stroke: var(--card); stroke-width: 2.5 }

.track { --color: var(--secondary) }
.elapsed { --color: color-mix(in oklab, var(--input) 45%, var(--card)) }
.final { --color: light-dark(#eec36b, #a87b24) }
.paused { --color: var(--pause) }
.today { --color: var(--foreground) }

.legend { display: flex; flex-wrap: wrap; gap: .2rem .9rem; margin: 0; padding: 0; list-style: none; font-size: .85rem }
.legend li { display: flex; gap: .35rem; align-items: center; margin: 0 }
.swatch { width: .65rem; height: .65rem; border-radius: 2px; background: var(--color) }
.swatch.today { border-radius: 50% }
