.bubble {
  position: relative;
  display: flex;
  flex-direction: column;
  min-width: 0;
  padding: 0.8rem 1.2rem;
  border: 2.5px solid var(--ink);
  border-radius: 24px;
  background: #fff;
}

/* The tail points at Robin's beak. */
.bubble::after {
  content: "";
  position: absolute;
  top: calc(50% - 10px);
  right: -11.5px;
  width: 20px;
  height: 20px;
  border: solid var(--ink);
  border-width: 2.5px 2.5px 0 0;
  background: #fff;
  rotate: 45deg;
}

p { margin: 0; overflow-wrap: anywhere }
.reading { color: #a52547; font: 700 clamp(1rem, 2vw, 1.25rem) / 1.2 var(--font-heading); letter-spacing: 0.03em }
.sounded { color: var(--soft-ink); letter-spacing: 0.22em }
.answer { margin-top: 0.2rem; font: italic clamp(0.95rem, 1.8vw, 1.15rem) / 1.25 var(--font-heading) }
.alone { margin: 0.5rem 0 }

h2 { margin: 0.45rem 0 0.1rem; padding-top: 0.35rem; border-top: 1px dashed #dcc9b0; color: var(--soft-ink); font: 600 0.78rem var(--font-sans) }
.others { max-height: 3.7rem; margin: 0; padding: 0; overflow-y: auto; list-style: none; font-size: 0.82rem; line-height: 1.3; scrollbar-width: thin }
.others li { margin: 0; padding: 2px 0; color: var(--soft-ink) }
.others b { color: var(--ink) }

@media (width < 640px) {
  .bubble { padding: 0.5rem 0.8rem; border-radius: 18px }
  .others { max-height: 3.2rem }
}
