.tag { font-size: 12px; font-weight: 700; text-anchor: middle; fill: var(--tone); cursor: var(--tag-cursor, grab) }
.number { fill: var(--card); font-size: 11px }
.year { stroke: var(--soil); stroke-width: 5; stroke-linejoin: round; paint-order: stroke }
.leader { stroke: var(--tone); pointer-events: none }
rect { stroke: var(--card) }
