.row-link { font: 1rem var(--font-heading); overflow-wrap: anywhere }
.green { color: var(--primary-text) }
p.hint { margin-top: 12px }
