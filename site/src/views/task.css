.task {
  display: grid;
  grid-area: task;
  align-self: center;
  gap: 0.35rem;
  padding: 0.8rem 1.1rem;
  border-radius: 14px;
  background: var(--paper);
  box-shadow: 0 6px 18px #23301a30;
}

p { margin: 0 }
.eyebrow { color: var(--soft-ink); font-size: 0.72rem; font-weight: 700; letter-spacing: 0.08em; text-transform: uppercase }
.setting { font: 1rem / 1.3 var(--font-heading) }

.message { display: flex; flex-wrap: wrap; gap: 0 0.45em; margin: 0; font: 700 clamp(1.25rem, 2.2vw, 1.7rem) / 1.3 var(--font-heading); letter-spacing: 0.04em }
.word { white-space: nowrap }
.word span { transition: color 0.3s }
.spelled { color: var(--rose) }

footer { display: flex; align-items: center; justify-content: space-between; gap: 0.6rem; min-height: 2.4rem }
footer button { flex: none }
.verdict { color: var(--soft-ink); font-size: 0.9rem; font-weight: 600; line-height: 1.2 }
.verdict[data-prize="heart"] { color: #a52547 }
.verdict[data-prize="golden"] { color: #8a5a00 }

@media (width < 640px) {
  .task { gap: 0.2rem; padding: 0.6rem 0.8rem 0.4rem }
  .setting { font-size: 0.9rem }
  .verdict { font-size: 0.82rem }
}
