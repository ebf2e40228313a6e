.picture {
  display: block;
  flex: none;
  width: calc(var(--unit) * var(--tiles-wide));
  max-width: 100%;
  overflow: visible;
  stroke-linecap: round;
  stroke-linejoin: round;
}

/* One row is centered, since it's no wider than its pieces. The clip leaves room for a focus ring. */
.rows {
  position: relative;
  display: flex;
  flex-wrap: wrap;
  gap: 36px calc(var(--unit) * var(--spacing-tiles, 1 / 3));
  width: fit-content;
  max-width: 100%;
  margin: auto;
  clip-path: inset(-9px);
}

.place { display: flex; align-items: center; max-width: 100% }

/* This takes its width from the rows, and its top from its place. */
.turn {
  position: absolute;
  left: 0;
  align-self: start;
  width: 100%;
  height: 18px;
  translate: 0 -28px;
  fill: none;
  stroke: #8d7b76;
  stroke-width: 2;
  stroke-linecap: round;
  stroke-linejoin: round;
}

.turn svg { overflow: visible }

.edge { fill: #b98a52 }
.face { fill: #f9e2b4; stroke: #b98a52; stroke-width: 2 }
.letter { fill: none; stroke: var(--ink); stroke-width: 19 }

.host .face { fill: #eec98d; stroke-width: 1.2 }
.host .letter { stroke: #8a3b2e; stroke-width: 11 }

.drawn .edge { fill: #9fb5a2 }
.drawn .face { fill: #f1f7e8; stroke: #9fb5a2 }
.doodle { stroke: var(--ink); stroke-width: 3.2 }

.outline { fill: #d6476b14; stroke: #d6476b99; stroke-width: 3; stroke-dasharray: 9 8 }
.air { fill: none; stroke: #5fa3c9; stroke-width: 5 }
.bench { fill: #5c8a5a }
