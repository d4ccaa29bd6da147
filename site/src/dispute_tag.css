.dispute-tag { stroke: none }
rect { fill: var(--alarm) }
text { fill: var(--night); font: 600 10.5px var(--font-sans); text-anchor: middle }
