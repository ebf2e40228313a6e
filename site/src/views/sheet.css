.sheet {
  container-type: inline-size;
  position: relative;
  display: grid;
  grid-template-rows: auto 1fr auto;
  min-width: 0;
  padding: 0.4rem 1rem 0.3rem;
  border-radius: 18px;
  background: var(--paper);
  box-shadow: 0 2px 0 #e6d5b8, 0 10px 24px #23301a40;
}

header { display: flex; align-items: center; justify-content: space-between; gap: 0.4rem }

/* Tiles shrink to fit on one row, until they'd be too small to pick up. Then the line wraps. */
.line {
  --unit: clamp(34px, min(98cqw / var(--span), var(--line-height) / var(--rise)), 84px);
  display: flex;
  align-items: center;
  justify-content: center;
  min-width: 0;
  min-height: calc(var(--line-height) + 14px);
  padding-block: 7px;
  outline: none;
}

.piece {
  position: relative;
  max-width: 100%;
  min-height: 0;
  padding: 0;
  border-radius: 10px;
  outline-offset: 3px;
  cursor: grab;
  touch-action: none;
  animation: land 0.18s ease-out;
}

.piece.paired { outline: 3px solid #f6c9d3 }
.piece[aria-pressed="true"] { outline: 3px solid var(--rose) }
.receiving .piece { outline: none }
.lifted { opacity: 0.3 }
.piece:focus-visible { box-shadow: 0 0 0 9px #d6476b40 }

@keyframes land {
  from { translate: 0 -10px; opacity: 0.3 }
}

.invitation { margin: 0; color: var(--soft-ink); font: italic 1.1rem var(--font-heading); text-align: center }
.refusal { min-height: 1.4em; margin: 0; color: #b3261e; font-size: 0.9rem; font-weight: 600; text-align: center }
.refusal span { color: var(--ink) }

.purse { display: flex; align-items: center; justify-content: end; gap: 0.6rem; font-size: 0.9rem; font-weight: 600 }
.coins { display: flex; gap: 3px }
.coins i { width: 12px; height: 12px; border: 1.5px solid #a9762f; border-radius: 3px; background: #f3c26b; transition: 0.2s }
.coins .spent { border-color: #d9c9ae; background: none }

@media (width < 640px) {
  .sheet { padding-inline: 0.7rem }
  header { margin-left: 52px }
  .purse { flex-wrap: wrap; gap: 1px 0.6rem; font-size: 0.8rem }
  .coins { flex-wrap: wrap; justify-content: end; gap: 2px }
  .coins i { width: 8px; height: 8px; border-radius: 2px }
}
