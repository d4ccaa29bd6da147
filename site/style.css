@import "stet/look";

@palette { color: #1f7a66; gray: warm }

:root {
  --font-heading: "Iowan Old Style", "Palatino Linotype", Palatino, Georgia, "Liberation Serif", serif;
  --gutter: clamp(16px, 2.5vw, 36px);

  /* The picture is always at dusk, so these don't follow the device's light or dark. */
  --night: #16243a;
  --lamp: #ffd77e;
  --ghost: #cfeaff;
  --copper: #ec8648;
  --verdigris: #5cc8a8;
  --alarm: #ff8a80;
}

html, body { background: light-dark(#f6f1e6, #11181f) }

@media (prefers-reduced-motion: reduce) {
  * { transition: none !important; animation: none !important }
}
