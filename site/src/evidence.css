.evidence {
  display: grid;
  flex: 1;
  grid-template-columns: auto minmax(0, 1fr);
  align-items: start;
  gap: 10px;
  overflow-wrap: anywhere;
}

.number-bead {
  display: grid;
  place-items: center;
  min-width: 22px;
  height: 22px;
  border: 1px solid var(--muted-foreground);
  border-radius: 99px;
  font-size: 11px;
  font-weight: 600;
}

p { margin: 0 }
.statement { font: 1rem / 1.35 var(--font-heading) }
.source { color: var(--muted-foreground); font: italic 0.9rem / 1.35 var(--font-heading) }
