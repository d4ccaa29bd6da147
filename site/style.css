@import "stet/look";

@palette { color: #1f7a66; gray: warm }

:root {
  --font-heading: "Iowan Old Style", "Palatino Linotype", Palatino, Georgia, "Liberation Serif", serif;
  --gutter: clamp(16px, 2.5vw, 36px);
  --background: light-dark(#fdfbf6, #16202d);
  --popover: light-dark(#ffffff, #1b2738);
  --alarm-text: light-dark(#b3261e, #ff9c92);
  --copper-text: light-dark(#9c4a1a, #f0a070);

  /* The picture is always at dusk, so these don't follow the device's light or dark. */
  --night: #16243a;
  --lamp: #ffd77e;
  --ghost: #cfeaff;
  --rubble: #c9a9a0;
  --copper: #ec8648;
  --verdigris: #5cc8a8;
  --alarm: #ff8a80;
}

html, body { background: light-dark(#f6f1e6, #0e1622) }

h1, h2, h3 { font-family: var(--font-heading); font-weight: 400; letter-spacing: 0 }
h2 { font-size: 1.5rem }

.desk {
  display: grid;
  grid-template-columns: minmax(0, 1fr);
  gap: 20px;
  padding: 24px var(--gutter) 48px;
}

@media (min-width: 46rem) {
  .desk { grid-template-columns: 1fr 1fr }
  .desk > :last-child { grid-column: span 2 }
}

@media (min-width: 70rem) {
  .desk { grid-template-columns: 1fr 1fr 1.15fr }
  .desk > :last-child { grid-column: auto }
}

.panel {
  min-width: 0;
  padding: 16px 20px 20px;
  border: 1px solid var(--border);
  border-radius: 12px;
  background: var(--background);
  outline: none;
}

.panel > header {
  display: flex;
  align-items: center;
  justify-content: space-between;
  gap: 12px;
  min-height: 36px;
  margin-bottom: 12px;
}

.panel h2 { margin: 0 }

.hint { margin: 0; color: var(--muted-foreground); font-size: 0.85rem }
.conclusion { margin: 3px 0 0; color: var(--primary-text); font-size: 0.85rem; font-weight: 600 }

.form-dialog { width: 36rem }
.form-dialog h2 { font: 1.5rem var(--font-heading) }

/* Only the fields scroll, so the buttons stay in view and can't cover one. */
.form-dialog[open] { display: flex; flex-direction: column }
.form-dialog > :is(form, .stack) { display: flex; flex-direction: column; min-height: 0 }

.form-dialog .fields {
  display: grid;
  grid-template-columns: minmax(0, 1fr);
  gap: 20px;
  min-height: 6rem;
  overflow-y: auto;
  scroll-padding-block: 2rem 8px;

  /* This leaves room for a focus ring, and puts the scroll bar at the dialog's edge. */
  margin: -4px -24px;
  padding: 4px 24px;

  /* A shadow shows that there's more below. The first layer hides it once the end is reached. */
  background:
    linear-gradient(var(--popover) 0 0) bottom / 100% 16px no-repeat local,
    linear-gradient(transparent, color-mix(in srgb, currentColor 18%, transparent))
      bottom / 100% 14px no-repeat;
}

.form-dialog .fields > p { margin: 0 }
.form-dialog .fields > h2 { margin-bottom: -8px }
.form-dialog footer { justify-content: end }
.form-dialog .delete { margin-right: auto; color: var(--alarm-text) }

.side-by-side {
  display: grid;
  grid-template-columns: repeat(auto-fit, minmax(10rem, 1fr));
  align-items: start;
  gap: 12px;
}

/* These parts of the picture wait until the buildings have flown to their new places. */
.after-landing { animation: appear 0.5s 0.6s backwards }
@keyframes appear { from { opacity: 0 } }

@media (prefers-reduced-motion: reduce) {
  * { transition: none !important; animation: none !important }
}
