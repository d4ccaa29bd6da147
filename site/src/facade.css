.cottage { --wall: #e6d7bd }
.house { --wall: #a85a4c }
.inn { --wall: #e9cf9f }
.windmill { --wall: #8f7468 }
.warehouse { --wall: #96574a }
.chapel { --wall: #b3a79c }
.school { --wall: #c08552 }
.bank { --wall: #b9a382 }
.hall { --wall: #b86f55 }
.theater { --wall: #b5707a }
.station { --wall: #c79c62 }
.observatory { --wall: #93a0b4 }

.portrait {
  flex: none;
  width: var(--portrait-size);
  height: var(--portrait-size);
  border-radius: 50% 50% 6px 6px;
  background: linear-gradient(var(--night), #35476b 55%, #8a6680);
}

.outline {
  fill: none;
  stroke: #dff4ff80;
  stroke-width: 0.8;
  transition: transform 0.7s cubic-bezier(0.2, 0.8, 0.3, 1), opacity 0.6s;
}
.edge { fill: #cfeaff26; stroke: #eaf8ff; stroke-width: 1.4; stroke-dasharray: 5 3 }
.masonry { opacity: 0; pointer-events: none }

.is-unbuilt .outline { transform: scaleY(0); opacity: 0 }
/* On the timeline, a building that's still to come is sketched in faintly. */
:global(.lifted) .is-unbuilt .outline { transform: none; opacity: 0.35 }
:global(.lifted) .edge { stroke-width: 3.5; stroke-dasharray: 9 5 }
.is-solid .outline { opacity: 0 }
.is-gone .outline { transform: scaleY(0); opacity: 0; transition: none }
.footings { fill: var(--rubble); stroke: #3a2b2e; stroke-width: 1 }
/* At the timeline's size the joints would blur the stones, and the stumps would be too low to see. */
:global(.lifted) .footings { stroke: var(--rubble); transform: scaleY(2) }

/* Stone fades in, but gives way to the ghost at once, so it never shows in too early a year. */
.is-solid .masonry { opacity: 1; transition: opacity 0.6s }
.is-ghost .outline { transition-property: transform }

.walls { fill: var(--wall) }
.seams { fill: none; stroke: #10231f40; stroke-width: 0.9 }
.stone { fill: #f1e6d0; stroke: #4a352c40; stroke-width: 0.6 }
.windows { fill: #ffd77e; stroke: #4a352c; stroke-width: 1.3 }
.door { fill: #3a2b2e }

.ironwork {
  fill: none;
  stroke: #3a2b2e;
  stroke-width: 1.8;
  stroke-linecap: round;
  stroke-linejoin: round;
}
