.voting { display: grid; grid-template-columns: minmax(0, 1fr); align-items: start; gap: 2rem }
.choices { display: grid; grid-template-columns: repeat(auto-fill, minmax(min(21rem, 100%), 1fr)); gap: 0.75rem }

.choice { display: flex; align-items: start; gap: 1rem; width: auto; padding: 1rem; border: 1px solid var(--border); border-radius: calc(var(--radius) * 1.5); cursor: pointer }
.choice:hover { background: var(--paper) }
.choice:has(:checked) { border-color: var(--primary-text); background: var(--paper); box-shadow: 0 0 0 1px var(--primary-text) }
.choice input { flex: none; width: 1.4rem; height: 1.4rem }

.privacy { display: grid; grid-template-columns: auto 1fr; align-items: center; gap: 0.5rem }
ul { display: flex; flex-wrap: wrap; gap: 0.5rem 1rem; padding: 0; list-style: none }
li { display: flex; align-items: center; gap: 0.4rem; margin: 0; overflow-wrap: anywhere }

@media (min-width: 52rem) {
  .voting { grid-template-columns: minmax(0, 1fr) 19rem }
}
