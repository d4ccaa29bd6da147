/* It waits for the buildings to land. */
.timeline { animation: appear 0.5s 0.6s backwards }
@keyframes appear { from { opacity: 0 } }

.grid { stroke: #ffffff10 }
.now { stroke: var(--lamp); stroke-opacity: 0.55; stroke-width: 1.5 }

.bar { stroke: #56688a; stroke-width: 7; stroke-linecap: round; transition: stroke 0.4s }
.bar.is-ghost { stroke: #a5c4e0 }
.bar.is-solid { stroke: #dcb965 }

.green { fill: var(--verdigris) }

.thread { color: #f1e6d0a0; fill: currentColor; transition: opacity 0.3s }
.thread path { fill: none; stroke: currentColor; stroke-width: 1.2 }

.caption { fill: #f6efe0; stroke: var(--night); stroke-width: 4; stroke-linejoin: round; paint-order: stroke; pointer-events: none }
.on-left { text-anchor: end }
.name { font: 15px var(--font-heading) }
.years { fill: #b4c2d6; font: 600 11px var(--font-sans) }

.bead { color: #f1e6d0; cursor: help }
.bead circle { fill: var(--night); stroke: currentColor }
.bead text { fill: currentColor; font: 600 10px var(--font-sans); text-anchor: middle }

.lit { color: var(--lamp) }
.thread.lit path { stroke-width: 2.5 }
.bead.lit circle { fill: currentColor }
.bead.lit text { fill: var(--night) }
