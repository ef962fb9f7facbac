main { display: grid; grid-template-columns: repeat(auto-fit, minmax(min(20rem, 100%), 28rem)); place-content: center; align-items: center; gap: 2rem 3rem; min-height: 100dvh; padding: 2rem 1.25rem; background: var(--paper) }
h1 { font-size: clamp(2.25rem, 6vw, 3.75rem); line-height: 1.05 }
.lead { font: 1.25rem / 1.45 var(--font-heading) }
ol { display: grid; gap: 0.6rem; padding: 0; list-style: none }
li { display: flex; align-items: center; gap: 0.75rem; margin: 0 }
