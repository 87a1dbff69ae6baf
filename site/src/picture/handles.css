.handle { cursor: grab; outline: none }
.end { cursor: ns-resize }
.reach { fill: var(--measure); fill-opacity: 0 }
.handle:hover .reach, .handle:focus-visible .reach { fill-opacity: 0.3 }
.handle:focus-visible .reach { stroke: var(--measure); stroke-width: 2 }
.dot { fill: var(--card); stroke: var(--measure); stroke-width: 2 }
.crosshair { stroke: var(--measure); stroke-width: 1.5 }
.measurement { fill: var(--measure); stroke: var(--card); stroke-width: 6; stroke-linejoin: round; paint-order: stroke; font-size: 12px; font-weight: 700; text-anchor: middle; pointer-events: none }
.split { fill: var(--measure); stroke: transparent; stroke-width: 6; cursor: copy }
.crowded { opacity: 0; pointer-events: none }
