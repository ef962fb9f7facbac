.row-of-rounds { --cover-width: clamp(3.5rem, 12vw, 4.75rem); min-width: 0 }

/* A box scrolls by whole pixels, so without the padding the last round could lose its edge. */
.row-of-rounds :global([role=tablist]) { flex-wrap: nowrap; gap: 0.25rem; padding-right: 1px; overflow-x: auto; border: 0; box-shadow: none }
.row-of-rounds :global([role=tab]) { flex: none; flex-direction: column; gap: 0.5rem; height: auto; padding: 0.5rem }

.gap {
  display: grid;
  place-items: center;
  width: var(--cover-width);
  height: calc(var(--cover-width) * 1.5);
  border: 1.5px dashed var(--input);
  border-radius: 4px;
  font: 1.5rem var(--font-heading);
}

.round { display: grid; grid-template-columns: minmax(0, 1fr); align-items: start; gap: 2rem 3.5rem }
.verdict { display: flex; flex-wrap: wrap; grid-column: 1 / -1; align-items: start; justify-content: space-between; gap: 1rem 2rem }
.verdict > .stack { --gap: 0.35rem; flex: 1 1 20rem; max-width: 44rem }

@media (min-width: 52rem) {
  .round { grid-template-columns: minmax(0, 3fr) minmax(0, 2fr) }
}
