.forecast {
  height: 7.5rem;
  padding: 10px 14px;
  overflow-y: auto;
  border-radius: 8px;
  background: var(--muted);
  font-size: 0.875rem;
  overflow-wrap: anywhere;
}

p { margin: 0 }
.sentence { margin-bottom: 4px; font: 1.05rem var(--font-heading) }
b { color: var(--primary-text) }
.clash { color: var(--alarm-text); font-weight: 600 }
.same-year { grid-column: 1 / -1 }

/* With this field there are four, which go two to a row. */
.side-by-side:has(.counting-from) { grid-template-columns: repeat(auto-fit, minmax(min(14rem, 100%), 1fr)) }
