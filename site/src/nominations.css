.nominating { display: grid; grid-template-columns: minmax(0, 1fr); align-items: start; gap: 2rem 2.5rem }
ol { padding: 0; list-style: none }
li { display: flex; align-items: start; gap: 1rem; margin: 0; padding-block: 1rem; border-top: 1px solid var(--border) }
.buttons { display: grid }

@media (min-width: 52rem) {
  .nominating { grid-template-columns: 21rem minmax(0, 1fr) }
  .buttons { display: flex }
}
