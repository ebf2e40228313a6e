.masthead { display: flex; flex-wrap: wrap; align-items: center; justify-content: space-between; gap: 0.1rem 0.5rem; padding: 0.35rem var(--gutter); background: var(--paper) }
h1 { margin: 0; color: #a52547; font: italic 700 1.45rem var(--font-heading) }
nav, .extras { display: flex; gap: 2px }

.chapter { flex: 0 1 36px; width: 36px; min-width: 0; min-height: 0; padding: 3px 2px 1px; border-bottom: 3px solid transparent; border-radius: 0; cursor: pointer }
.chapter[aria-current] { border-color: var(--rose) }
.chapter svg { display: block; width: 100%; height: auto; transition: scale 0.15s }
.chapter:hover svg { scale: 1.12 }
.chapter path { fill: #fff; stroke: #cdb9a5; stroke-width: 1.5; transition: fill 0.5s }
.chapter text { fill: var(--ink); font: 700 12px var(--font-sans); text-anchor: middle }

[data-prize="heart"] path { fill: #f7a6b8; stroke: var(--rose) }
[data-prize="golden"] path { fill: #f7c531; stroke: #b98012 }

@media (width < 1000px) {
  nav { order: 1; width: 100%; justify-content: center }
}

@media (width < 640px) {
  h1 { font-size: 1.1rem }
  .extras button { padding-inline: 0.35rem }
}
