@import "stet/look";

@palette { color: #3f6b5c; gray: warm }

:root {
  --radius: .7rem;
  --font-size: 1rem;
  --font-heading: "Iowan Old Style", "Palatino Linotype", Palatino, Georgia, serif;
  --background: light-dark(#fbf8f3, #171512);
}

.cards { display: grid; gap: .75rem; margin: 0; padding: 0; list-style: none }
textarea { min-height: 6.5rem }

.sign-in { width: 100%; max-width: 24rem; margin-inline: auto }
.signed-out { visibility: hidden }
.sign-in-again { width: 26rem; border: 0; background: none; box-shadow: none }
.sign-in-again[open] { display: grid; gap: 1rem }
.sign-in-again > .row { order: -1 }
.sign-in-again::backdrop { background: var(--background) }
fieldset[name=code] { display: contents }
