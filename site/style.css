@import "stet/look";

/* The build works out the page's colors from this one. `stet doc PAGE-PARTS.look` has the other settings, and the classes. */
@palette { color: #0f766e }

.sign-in { width: 100%; max-width: 24rem; margin-inline: auto }
.signed-out { visibility: hidden }
.sign-in-again { width: 26rem; border: 0; background: none; box-shadow: none }
.sign-in-again[open] { display: grid; gap: 1rem }
.sign-in-again > .row { order: -1 }
.sign-in-again::backdrop { background: var(--background) }
fieldset[name=code] { display: contents }

/* A screen that has only one thing to say. */
.notice { display: grid; justify-items: center; gap: 1rem; max-width: 30rem; margin: 20dvh auto 0; padding: 1rem; text-align: center }
.notice > svg { width: 3rem; height: 3rem; color: var(--primary-text); stroke-width: 1.5 }
