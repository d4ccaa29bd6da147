.row-link { font: 1rem var(--font-heading); overflow-wrap: anywhere }
.green { color: var(--primary-text) }
