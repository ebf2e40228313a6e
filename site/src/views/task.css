.task {
  display: flex;
  flex-direction: column;
  grid-area: task;
  align-self: center;
  gap: 0.35rem;
  outline: none;
  padding: 0.8rem 1.1rem;
  border-radius: 14px;
  background: var(--paper);
  box-shadow: 0 6px 18px #23301a30;
}

header { display: flex; align-items: center; justify-content: space-between }
p { margin: 0 }
.eyebrow { color: var(--soft-ink); font-size: 0.72rem; font-weight: 700; letter-spacing: 0.08em; text-transform: uppercase }
.setting { font: 1rem / 1.3 var(--font-heading) }

/* Where there's no room for these beside the verdict, they go below it together. */
.task :global(footer:has(.choices)) { flex-wrap: wrap; justify-content: end }
.task :global(footer:has(.choices) .verdict) { min-width: 9rem }
.choices { display: flex; gap: 0.4rem }
.change { display: flex; flex: 1; flex-direction: column; gap: inherit; min-width: 0 }

form { display: flex; flex-direction: row; gap: 0.5rem; margin-top: 0.3rem }
form input { flex: 1; min-width: 0 }
.change form { flex-wrap: wrap; justify-content: end }
.change input { flex-basis: 16rem }
.problem { min-height: 1.3em; color: #b3261e; font-size: 0.85rem; font-weight: 600; overflow-wrap: anywhere }
.problem span { color: var(--ink) }
.offer { display: flex; flex-wrap: wrap; align-items: center; gap: 0.2rem 0.5rem; margin-bottom: 0.3rem; color: var(--soft-ink); font-size: 0.85rem }

@media (width < 640px) {
  .task { gap: 0.2rem; padding: 0.6rem 0.8rem 0.4rem }
  .setting { font-size: 0.9rem }
}
