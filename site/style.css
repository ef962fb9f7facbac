@import "stet/look";

/* Oxblood and warm grays, like a cloth binding and its paper. */
@palette { color: #8c2f39; gray: warm }

:root {
  --font-heading: "Iowan Old Style", "Palatino Linotype", Palatino, Charter, Georgia, "Liberation Serif", serif;
  --font-size: 15px;
  --gold: light-dark(#c08a1e, #e2b552);
  --paper: light-dark(#f8f2e7, #241e1b);
}

h1 { font-size: 2.25rem; line-height: 1.15 }
h2, h3 { font-family: var(--font-heading) }
h2 { font-size: 1.6rem }
h3 { font-size: 1.3rem; line-height: 1.25 }
h1, h2, h3, p { overflow-wrap: anywhere }
.brand { font-family: var(--font-heading); font-size: 1.2rem }

/* A tinted box, for what matters most on a screen. */
.paper { padding: clamp(1rem, 3vw, 1.5rem); border-radius: calc(var(--radius) * 1.5); background: var(--paper) }
.eyebrow { color: var(--primary-text); font-size: 0.75rem; font-weight: 600; letter-spacing: 0.08em; text-transform: uppercase }

/* A screen that has only one thing to say. */
.notice { display: grid; justify-items: center; gap: 1rem; max-width: 30rem; margin: 15dvh auto 0; padding: 1rem; text-align: center }
.notice > svg { width: 3rem; height: 3rem; color: var(--primary-text); stroke-width: 1.5 }

.sign-in { width: 100%; max-width: 24rem; margin-inline: auto }
.signed-out { visibility: hidden }
.sign-in-again { width: 26rem; border: 0; background: none; box-shadow: none }
.sign-in-again[open] { display: grid; gap: 1rem }
.sign-in-again > .row { order: -1 }
.sign-in-again::backdrop { background: var(--background) }
fieldset[name=code] { display: contents }
