@import "stet/look";

@palette { color: #3f6b5c; gray: warm }

:root {
  --radius: .7rem;
  --font-size: 1rem;
  --font-heading: "Iowan Old Style", "Palatino Linotype", Palatino, Georgia, serif;
  --background: light-dark(#fbf8f3, #171512);

  /* Everything about a time-out has this cool color, and nothing else does. */
  --pause: light-dark(#4a5596, #aab4f2);
  --pause-soft: light-dark(#eef0fa, #21233a);
}

/* Boxes space what's in them with `gap`, so the look's margins would come on top of that. */
:is(.card, .conversation, .heading, .verdict, .how-it-works) :is(h1, h2, p, ol, ul, article, form, header, footer) { margin-block: 0 }

main.narrow { max-width: 40rem; margin-inline: auto }
main.narrow > * { max-width: none }
form > footer { align-items: center; padding-top: 0; border-top: 0 }
.cards { display: grid; gap: .75rem; margin: 0; padding: 0; list-style: none }
.items { display: grid; margin: 0; padding: 0; list-style: none }
.badge.paused { background: var(--pause-soft); color: var(--pause) }
.prose { white-space: pre-wrap; overflow-wrap: anywhere; line-height: 1.55 }
textarea { min-height: 6.5rem }

.signed-out { visibility: hidden }

/* A main column, and a narrower one that goes under it on a small screen. */
.with-aside { display: grid; grid-template-columns: minmax(0, 1fr); gap: 1.5rem; align-items: start }
@media (min-width: 60rem) { .with-aside { grid-template-columns: minmax(0, 1fr) 22rem; gap: 2rem } }
