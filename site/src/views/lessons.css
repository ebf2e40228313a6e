form { display: flex; flex-direction: row; gap: 0.5rem }
form input { flex: 1; min-width: 0 }
p { margin: 0; font-size: 0.85rem }
.problem { min-height: 1.3em; color: #b3261e; font-weight: 600; overflow-wrap: anywhere }
.count { color: var(--soft-ink) }

/* The list scrolls by itself, so that a notice about its last word is in sight. */
.taught { display: flex; flex-wrap: wrap; gap: 0.4rem; max-height: 45dvh; margin: 0; padding: 2px; overflow-y: auto; outline: none; list-style: none }
li { display: flex; align-items: center; margin: 0; padding: 2px 2px 2px 0.7rem; border: 1.5px solid #e2a3b2; border-radius: 12px; background: #fff; font: 700 0.9rem var(--font-heading); overflow-wrap: anywhere }
li button { flex: none }
