.plan { display: grid; gap: 0.15rem; font-size: 0.9rem }
p { display: grid; grid-template-columns: auto 1fr; align-items: start; gap: 0.4rem; margin: 0 }
p > :global(svg) { height: 1lh; color: var(--muted-foreground) }
