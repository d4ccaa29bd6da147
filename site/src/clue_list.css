ul {
  max-height: 32rem;
  margin: 8px -10px 0;
  padding: 0;
  overflow-y: auto;
  list-style: none;
  scrollbar-width: thin;
}

li {
  display: flex;
  align-items: center;
  gap: 8px;
  margin: 0;
  padding: 9px 10px;
  border-top: 1px solid var(--border);
}

.aside { color: var(--muted-foreground) }
.disputed { color: var(--alarm-text); font-size: 0.85rem; font-weight: 600 }
.is-tangled, .is-inspected { background: light-dark(#fcefe9, #2a1b1c) }
.is-lit { background: light-dark(#fdf0cd, #3a321c) }
.narrowing { margin-top: 8px; font-size: 0.85rem; overflow-wrap: anywhere }
b { color: var(--copper-text) }
