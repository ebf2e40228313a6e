/* The message stays at the top of the window. Its margins have to stay in the card, so a negative
   one lets it leave by more than the tallest sheet, and the footer's makes up for that. */
.message {
  position: sticky;
  z-index: 2;
  top: 0;
  display: flex;
  flex-wrap: wrap;
  gap: 0 0.4em;
  margin: 0 -0.8rem -3000px;
  padding: 1px 0.8rem;
  border-radius: 0 0 14px 14px;
  background: var(--paper);
  font: 700 clamp(1.25rem, 1.9vw, 1.6rem) / 1.3 var(--font-heading);
  letter-spacing: 0.02em;
}

.word { overflow-wrap: anywhere }
.word span { transition: color 0.3s }
.spelled { color: var(--rose) }

footer { display: flex; align-items: center; gap: 0.4rem; min-height: 2.4rem; margin-top: 3000px }
footer :global(button) { flex: none }
.verdict { flex: 1; margin: 0; color: var(--soft-ink); font-size: 0.9rem; font-weight: 600; line-height: 1.2 }
.verdict[data-prize="heart"] { color: #a52547 }
.verdict[data-prize="golden"] { color: #8a5a00 }

[data-hint="position"] { background: #dcedfa; text-decoration: underline solid #2c78b5 3px }
[data-hint="drawing"] { background: #e2f2cf; text-decoration: underline dotted #3f8a2f 3px }
.recipe { margin: 0; color: var(--soft-ink); font: italic 1.1rem var(--font-heading); text-align: center }

@media (width < 640px) {
  .verdict { font-size: 0.82rem }
}
