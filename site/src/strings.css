.thread { color: #f1e6d0a0; fill: currentColor; stroke-width: 1.2; pointer-events: none }
.thread :is(path, line) { fill: none; stroke: currentColor }
.thread:not(.ordinary) { stroke-width: 2.5; filter: drop-shadow(0 0 1.5px var(--night)) }
.thread.inspected { stroke-width: 5 }

.bead { color: #f1e6d0; cursor: help }
.bead circle { fill: currentColor; stroke: var(--night) }
.bead text { fill: var(--night); font: 600 10px var(--font-sans); text-anchor: middle }
.bead.ordinary circle { fill: var(--night); stroke: currentColor }
.bead.ordinary text { fill: currentColor }

.lit { color: var(--lamp) }
.tangled { color: var(--alarm) }
.inspected { color: white }

.thread.faded { opacity: 0.2 }
.bead.faded { color: #8391a8 }
.bead.faded circle { stroke-opacity: 0.45 }
