ol { display: grid; grid-template-columns: repeat(4, 1fr); gap: 0.375rem; padding: 0; list-style: none }
li { margin: 0; color: var(--muted-foreground); font-size: 0.85rem }
li::before { content: ""; display: block; height: 4px; margin-bottom: 0.4rem; border-radius: 2px; background: var(--border) }
.done::before { background: color-mix(in srgb, var(--primary-text) 40%, var(--border)) }
[aria-current] { color: var(--primary-text); font-weight: 600 }
[aria-current]::before { background: var(--primary-text) }
:global(main) > ol { padding-bottom: 0.75rem }
