.bubble {
  position: relative;
  display: flex;
  flex-direction: column;
  min-width: 0;
  padding: 0.8rem 1.2rem;
  border: 2.5px solid var(--ink);
  border-radius: 24px;
  background: #fff;
}

/* The tail points at Robin's beak. */
.bubble::after {
  content: "";
  position: absolute;
  top: calc(50% - 10px);
  right: -11.5px;
  width: 20px;
  height: 20px;
  border: solid var(--ink);
  border-width: 2.5px 2.5px 0 0;
  background: #fff;
  rotate: 45deg;
}

p { margin: 0; overflow-wrap: anywhere }
.reading { color: #a52547; font: 700 clamp(1rem, 2vw, 1.25rem) / 1.2 var(--font-heading); letter-spacing: 0.03em }
.sounded { color: var(--soft-ink); letter-spacing: 0.22em }
.answer { margin-top: 0.2rem; font: italic clamp(0.95rem, 1.8vw, 1.15rem) / 1.25 var(--font-heading) }
.alone { margin: 0.5rem 0 }

h2 { margin: 0.45rem 0 0.1rem; padding-top: 0.35rem; border-top: 1px dashed #dcc9b0; color: var(--soft-ink); font: 600 0.78rem var(--font-sans) }
li { margin: 0; padding: 2px 0; color: var(--soft-ink) }
li b { color: var(--ink) }

/* The list takes only the room that's left on the perch, so it never pushes the sheet down. */
.bubble:has(.others) { align-self: stretch; justify-content: center }
.others { flex: 1 1 0px; min-height: 1.3rem; max-height: max-content; overflow-y: auto; font-size: 0.82rem; line-height: 1.3; scrollbar-width: thin }
.others ul { margin: 0; padding: 0; list-style: none }
.cut-off:not(:focus-visible) { mask: linear-gradient(to top, transparent, #000 14px) }
.cut-off ul { margin-bottom: 14px }

/* This sits on the bubble's edge, so that the list has the same room with it as without. */
.more { position: absolute; z-index: 1; bottom: -14px; align-self: center; gap: 0.2rem; border: 2px solid var(--ink); border-radius: 999px; background: #ffeef2; color: #a52547; font-weight: 700 }

/* A shadow lies along the bottom until the last reading has scrolled into sight. */
.every {
  max-height: 65dvh;
  margin: 0;
  padding-left: 2.6em;
  overflow-y: auto;
  background:
    linear-gradient(to top, var(--paper) 24px, transparent) bottom / 100% 48px no-repeat local,
    linear-gradient(to top, #3b2a2e55, transparent) bottom / 100% 20px no-repeat;
}

@media (width < 640px) {
  .bubble { padding: 0.5rem 0.8rem; border-radius: 18px }
}
