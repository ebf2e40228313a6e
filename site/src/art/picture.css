.picture {
  display: block;
  flex: none;
  width: calc(var(--unit) * var(--tiles-wide));
  max-width: 100%;
  overflow: visible;
  stroke-linecap: round;
  stroke-linejoin: round;
}

.strip { display: flex; flex-wrap: wrap; align-items: center; justify-content: center; gap: calc(var(--unit) / 3) }

.edge { fill: #b98a52 }
.face { fill: #f9e2b4; stroke: #b98a52; stroke-width: 2 }
.letter { fill: none; stroke: var(--ink); stroke-width: 19 }

.host .face { fill: #eec98d; stroke-width: 1.2 }
.host .letter { stroke: #8a3b2e; stroke-width: 11 }

.drawn .edge { fill: #9fb5a2 }
.drawn .face { fill: #f1f7e8; stroke: #9fb5a2 }
.doodle { stroke: var(--ink); stroke-width: 3.2 }

.outline { fill: #d6476b14; stroke: #d6476b99; stroke-width: 3; stroke-dasharray: 9 8 }
.air { fill: none; stroke: #5fa3c9; stroke-width: 5 }
.bench { fill: #5c8a5a }
