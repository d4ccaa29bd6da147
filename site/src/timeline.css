.grid { stroke: #ffffff10 }
.now { stroke: var(--lamp); stroke-opacity: 0.55; stroke-width: 1.5 }

.bar { stroke: #56688a; stroke-width: 7; stroke-linecap: round }
.bar.is-ghost { stroke: #a5c4e0 }
.bar.is-solid { stroke: #dcb965; transition: stroke 0.4s }
.bar.is-gone { stroke: #7d6a6c }
.fall { stroke: var(--rubble) }
.leader { fill: none; stroke: var(--rubble); stroke-width: 1.5; stroke-dasharray: 1.5 4 }
.hatch { fill: var(--rubble) }

.green { fill: var(--verdigris) }

.caption {
  fill: #f6efe0;
  stroke: var(--night);
  stroke-width: 4;
  stroke-linejoin: round;
  paint-order: stroke;
  pointer-events: none;
}

.on-left { text-anchor: end }
.name { font: 15px var(--font-heading) }
.years { fill: #b4c2d6; font: 600 11px var(--font-sans) }
