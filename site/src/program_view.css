.program { display: grid; grid-template-columns: minmax(0, 1fr); gap: 1.25rem }
.meetings { display: grid; grid-template-columns: repeat(auto-fill, minmax(min(20rem, 100%), 1fr)); gap: 1rem; margin: 0 0 1.25rem; padding: 0; list-style: none }
.meetings > li { --cover-width: clamp(5rem, 20vw, 6.5rem); position: relative; display: flex; gap: 1.1rem; margin: 0; padding: 1.1rem; break-inside: avoid }
.about { display: flex; flex: 1; flex-direction: column; align-items: start; gap: 0.15rem; min-width: 0 }
.about > :is(p, h3) { margin: 0 }
.replaced { color: var(--primary-text); overflow-wrap: anywhere }
.fans { margin-bottom: auto; padding-bottom: 0.6rem }
.arrange { position: absolute; inset-block-start: 1rem; inset-inline-end: 1.1rem }
