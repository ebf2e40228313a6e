.panel { width: min(46rem, 100vw - 1rem); max-width: none; border-radius: 18px; background: var(--paper); color: var(--ink) }
.contents { display: grid; grid-template-columns: minmax(0, 1fr); gap: 0.9rem }
header { display: flex; align-items: center; justify-content: space-between }
h2 { margin: 0; color: #a52547; font: italic 700 1.6rem var(--font-heading) }
