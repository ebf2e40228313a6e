.change { display: flex; flex: 1; flex-direction: column; gap: inherit; min-width: 0 }

form { display: flex; flex-direction: row; gap: 0.5rem; margin-top: 0.3rem }
form input { flex: 1; min-width: 0 }
.change form { flex-wrap: wrap; justify-content: end }
.change input { flex-basis: 16rem }
.problem { min-height: 1.3em; margin: 0; color: #b3261e; font-size: 0.85rem; font-weight: 600; overflow-wrap: anywhere }
.problem span { color: var(--ink) }
.offer { display: flex; flex-wrap: wrap; align-items: center; gap: 0.2rem 0.5rem; margin-bottom: 0.3rem; color: var(--soft-ink); font-size: 0.85rem }
