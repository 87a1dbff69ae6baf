.plan { border-top: 1px solid var(--border); break-inside: avoid }
svg { --tag-cursor: pointer; display: block; width: 100%; background: light-dark(#eef3e4, #1a241d); user-select: none }
.grid { stroke: var(--picture-ink); opacity: 0.13 }
.distance { fill: var(--picture-ink); font-size: 11px; opacity: 0.75 }
.canopy { cursor: pointer; stroke-linejoin: round }
.spread { fill: none; stroke: var(--new-growth); opacity: 0.8 }
.foliage { fill: light-dark(#6fa56f, #3c7a4b); stroke: light-dark(#3f7d48, #5c9a6b) }
.inside .foliage { fill: light-dark(#dd8f80, #8a4038); stroke: var(--refer) }
.selected .foliage { stroke: var(--measure) }
.clearway, .swing, .still, .side-cut { pointer-events: none }
.clearway { fill: var(--refer); stroke: var(--refer); stroke-linejoin: round; opacity: 0.13 }
.swing { fill: var(--measure); fill-opacity: 0.2; stroke: var(--measure) }
.still { stroke: var(--picture-ink) }
.slice { fill: #f6c453; opacity: 0.8 }
.pole { fill: var(--picture-ink); font-size: 13px; font-weight: 700; text-anchor: middle; pointer-events: none }
circle { fill: light-dark(#6f553c, #a08464) }
