.task {
  display: flex;
  flex-direction: column;
  grid-area: task;
  align-self: center;
  gap: 0.35rem;
  outline: none;
  padding: 0.8rem 1.1rem;
  border-radius: 14px;
  background: var(--paper);
  box-shadow: 0 6px 18px #23301a30;
}

header { display: flex; align-items: center; justify-content: space-between }
p { margin: 0 }
.eyebrow { color: var(--soft-ink); font-size: 0.72rem; font-weight: 700; letter-spacing: 0.08em; text-transform: uppercase }
.setting { font: 1rem / 1.3 var(--font-heading) }

/* Where there's no room for these beside the verdict, they go below it together. */
.task :global(footer:has(.choices)) { flex-wrap: wrap; justify-content: end }
.task :global(footer:has(.choices) .verdict) { min-width: 9rem }
.choices { display: flex; gap: 0.4rem }

@media (width < 640px) {
  .task { gap: 0.2rem; padding: 0.6rem 0.8rem 0.4rem }
  .setting { font-size: 0.9rem }
}
