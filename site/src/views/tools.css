.tools { display: flex; flex-wrap: wrap; align-items: center; justify-content: space-between; gap: 0.4rem 1rem }
.positions, .edits { display: flex; flex: 1 1 auto }
.positions { gap: 6px }
.edits { justify-content: end }

.position {
  flex: 1 1 0;
  gap: 0.5rem;
  height: auto;
  min-width: 0;
  padding: 5px 10px;
  border: 1.5px solid #e2a3b2;
  border-radius: 12px;
  background: #fff;
  color: #a52547;
  font: italic 700 1.1rem var(--font-heading);
}

.position:hover:enabled { background: #ffeef2 }
.preview { --unit: calc(50px / var(--extent)); display: grid; flex: none; place-items: center; width: 50px; height: 50px }

.tool :global(svg) { width: 1.15rem; height: 1.15rem }
.tool { flex: 0 1 4rem; flex-direction: column; gap: 2px; height: auto; min-width: 0; padding: 6px 2px; font-size: 0.75rem }

@media (width < 900px) {
  .positions, .edits { flex-basis: 100%; justify-content: center }
}

@media (width < 640px) {
  .tools { row-gap: 0.1rem }
  .position { flex-direction: column; gap: 0; padding: 2px 2px 0; font-size: 0.9rem }
  .preview { --unit: calc(38px / var(--extent)); width: 38px; height: 38px }
  .tool { padding: 4px 0; font-size: 0.68rem }
}
