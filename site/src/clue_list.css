ul { max-height: 32rem; margin: 8px -10px 0; padding: 0; overflow-y: auto; list-style: none; scrollbar-width: thin }
li { display: flex; align-items: center; gap: 8px; margin: 0; padding: 9px 10px; border-top: 1px solid var(--border) }
.aside { color: var(--muted-foreground) }
.lit { background: light-dark(#fdf0cd, #3a321c) }
