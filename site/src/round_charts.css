ol { display: grid; gap: 0.9rem; padding: 0; list-style: none }
.standing { display: grid; grid-template-columns: minmax(0, 1fr) fit-content(45%) minmax(5.5rem, auto); align-items: baseline; gap: 0.25rem 2rem; margin: 0 }
.book { font: 1.1rem / 1.25 var(--font-heading); overflow-wrap: anywhere }
.leader .book { font-weight: 600 }
.votes, .say { min-width: 2rem; text-align: end; white-space: nowrap }
.order { white-space: nowrap }
.list > li { align-items: center }

/* A bar's length doesn't slide between rounds, since it would disagree with its figure meanwhile. */
.bar { display: flex; grid-column: 1 / -1; isolation: isolate; min-width: 2px; height: 0.8rem; color: color-mix(in srgb, var(--muted-foreground) 45%, var(--background)); print-color-adjust: exact }
.leader .bar { color: var(--primary-text) }
.bar > span { flex: auto; background-color: currentColor }
.bar > .mine { z-index: 1; min-width: 2px }

/* The line between two blocks is painted over the first, and only if that's more than 5px wide. */
.bar > span:not(:last-child) { background: linear-gradient(var(--background) 0 0) right / clamp(0px, (100% - 5px) * 1000, 2px) 100% no-repeat currentColor }

svg { flex: none; width: 1.75rem; height: 1.75rem; rotate: -90deg; color: var(--primary-text) }
.plate { fill: var(--border) }
.slice { fill: none; stroke: currentColor; stroke-width: 200 }
.mine { color: var(--gold) }

/* A phone has no room for a sum between a title and its total, so that goes under the bar. */
@media (max-width: 36rem) {
  .standing { grid-template-columns: minmax(0, 1fr) auto }
  .working { grid-column: 1 / -1; order: 1 }
}

@media (prefers-reduced-motion: no-preference) {
  .slice { transition: stroke-dasharray 400ms }
}
