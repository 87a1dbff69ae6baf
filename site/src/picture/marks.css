.offcut, .cut, .tag { pointer-events: none }
.offcut { fill: url(#offcut); fill-rule: evenodd }
.cut { fill: none }
.cut .halo { stroke: var(--card); stroke-linecap: round; opacity: 0.9 }
.cut .line { stroke: var(--tone) }
.cut.leave { opacity: 0.7 }
.tag { font-size: 12px; font-weight: 700; text-anchor: middle; fill: var(--tone) }
.tag .number { fill: var(--card); font-size: 11px }
