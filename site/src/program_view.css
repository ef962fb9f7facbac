.program { display: grid; grid-template-columns: minmax(0, 1fr); gap: 1.75rem }
.meetings { display: grid; grid-template-columns: repeat(auto-fill, minmax(min(20rem, 100%), 1fr)); gap: 1rem; padding: 0; list-style: none }
.meetings > li { --cover-width: 6.5rem; position: relative; display: flex; gap: 1.1rem; margin: 0; padding: 1.1rem; break-inside: avoid }
.about { display: flex; flex: 1; flex-direction: column; align-items: start; gap: 0.15rem; min-width: 0 }
.fans { margin-bottom: auto; padding-bottom: 0.6rem }
.arrange { position: absolute; inset-block-start: 0.65rem; inset-inline-end: 0.5rem }
