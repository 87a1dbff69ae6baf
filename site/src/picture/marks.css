.offcut, .cut { pointer-events: none }
.offcut { fill: url(#offcut); fill-rule: evenodd }
.cut { fill: none }
.halo { stroke: var(--card); stroke-linecap: round; opacity: 0.9 }
.line { stroke: var(--tone) }
.cut.leave { opacity: 0.7 }
.dimension { color: var(--picture-ink); fill: currentColor; pointer-events: none }
.dimension.inside { color: light-dark(#9e1b1b, #ffb3ad) }
.dimension path { stroke: currentColor; opacity: 0.7; transition: d var(--ease) }
.dimension text { stroke: var(--card); stroke-width: 3; stroke-linejoin: round; stroke-opacity: 0.9; paint-order: stroke; font-size: 12px; font-weight: 700 }
