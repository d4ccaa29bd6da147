.row-link { font: 1rem var(--font-heading); overflow-wrap: anywhere }
.green { color: var(--primary-text) }
p.hint { margin-top: 12px }

/* The table would keep its columns as wide as they've ever been, which this panel has no room for. */
section :global(table) { width: 100% !important; min-width: 0 !important; table-layout: fixed }
section :global(:is(col, th)) { width: 6rem !important; min-width: 0 !important }
section :global(:is(col, th):first-child) { width: auto !important }
section :global(:is(td, th)) { padding-inline: 5px }
.badge { display: block; width: fit-content; margin: 2px 0 0 auto }
.fall { display: block; color: var(--copper-text); font-size: 0.8rem; line-height: 1.25; white-space: normal }
.fall span { display: block; font-size: 0.875rem; font-weight: 600 }
