.pad { fill: transparent; cursor: crosshair }
.sketch { fill: var(--new-growth); fill-opacity: 0.55; stroke: var(--measure); stroke-linejoin: round }
circle { fill: var(--measure) }
.first { fill: var(--card); stroke: var(--measure); stroke-width: 2 }
