.viewport { overflow-x: auto; scrollbar-width: thin }
svg { display: block; max-width: none; user-select: none; cursor: ew-resize }

/* A finger drags through time, unless it's needed to scroll a long street. */
.fits { touch-action: pan-y pinch-zoom }

.more {
  position: absolute;
  top: 8px;
  right: var(--gutter);
  margin: 0;
  color: #a9b7cb;
  font: italic 0.9rem var(--font-heading);
  pointer-events: none;
}

/* The slider sticks to the bottom of the window, and mustn't cover what has the focus. */
svg :global([tabindex]) { scroll-margin-bottom: 72px }

.nightfall { fill: var(--night); opacity: 0; transition: opacity 0.9s }
.fallen { opacity: 1 }

.plot { transition: transform 1s cubic-bezier(0.6, 0, 0.2, 1); outline: none; cursor: pointer }
.halo { fill: transparent; vector-effect: non-scaling-stroke; transition: fill 0.2s }
.plot:hover .halo { fill: #ffffff14 }
.plot[aria-pressed="true"] .halo { fill: #ffd77e22; stroke: #ffd77e90 }
.plot:focus-visible .halo { stroke: white; stroke-width: 2 }
.lifted .reflection { display: none }
.reflection { transform: translateY(8px) scaleY(-0.3); opacity: 0.13; pointer-events: none }

.nameplate {
  fill: #f6efe0;
  font: 15px var(--font-heading);
  text-anchor: middle;
  pointer-events: none;
}

.nameplate.is-unbuilt { fill: #9aa9bf }
.nameplate.is-gone { fill: var(--rubble) }
.nameplate.is-ghost { fill: var(--ghost); font-style: italic }
.years { font: 600 12px var(--font-sans); letter-spacing: 0.03em }
.is-solid .years { fill: var(--lamp) }
