.task {
  display: grid;
  grid-area: task;
  align-self: center;
  gap: 0.35rem;
  padding: 0.8rem 1.1rem;
  border-radius: 14px;
  background: var(--paper);
  box-shadow: 0 6px 18px #23301a30;
}

p { margin: 0 }
.eyebrow { color: var(--soft-ink); font-size: 0.72rem; font-weight: 700; letter-spacing: 0.08em; text-transform: uppercase }
.setting { font: 1rem / 1.3 var(--font-heading) }

@media (width < 640px) {
  .task { gap: 0.2rem; padding: 0.6rem 0.8rem 0.4rem }
  .setting { font-size: 0.9rem }
}
