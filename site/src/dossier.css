.overview {
  display: grid;
  justify-items: center;
  gap: 14px;
  padding: 4px 16px;
  text-align: center;
  font: 1.05rem / 1.4 var(--font-heading);
  --portrait-size: 130px;
}

.overview p { max-width: 22rem; margin: 0 }
.welcome { padding-top: 16px; border-top: 1px solid var(--border) }
.welcome + button { font: 0.875rem var(--font-sans) }

.subject { display: flex; align-items: center; gap: 16px; --portrait-size: 96px }
h3 { margin: 0; font-size: 1.4rem; font-weight: 400; overflow-wrap: anywhere }
#verdict, #verdict-fall { margin: 2px 0 6px; color: var(--muted-foreground) }
.count { white-space: nowrap }

.left-out { margin-top: 16px; padding: 10px 12px; border: 1px dashed var(--alarm-text); border-radius: 8px }
.caveat { margin: 0 0 8px }
.caveat, .left-out button { color: var(--alarm-text); font-size: 0.85rem; font-weight: 600 }

h4 {
  margin: 20px 0 10px;
  color: var(--copper-text);
  font: 600 0.75rem var(--font-sans);
  letter-spacing: 0.08em;
  text-transform: uppercase;
}

ol { margin: 0; padding: 0; list-style: none }
li { position: relative; margin: 0; padding-bottom: 12px }

li:not(:last-child)::before {
  content: "";
  position: absolute;
  inset: 22px auto 0 10.5px;
  border-left: 1px solid var(--muted-foreground);
}
