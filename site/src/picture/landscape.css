.hills { fill: light-dark(#b9d2b0, #223a35); opacity: 0.7 }
.hills.far { fill: light-dark(#c3d8d6, #24384a) }
.grid { fill: none; stroke: var(--picture-ink); opacity: 0.13 }
.height { fill: var(--picture-ink); font-size: 11px; opacity: 0.75 }
.soil { fill: var(--soil) }
.grass { fill: none; stroke: light-dark(#7ba358, #4a6b39) }
.timber { fill: none; stroke: light-dark(#6f553c, #a08464) }
.insulator { stroke: light-dark(#7d8d99, #b4c2cc); stroke-dasharray: 0.11 0.04 }
.pole { fill: var(--picture-ink); font-size: 13px; font-weight: 700; text-anchor: middle }
.heat { fill: url(#heat); transition: opacity var(--ease) }
.glow { stop-color: light-dark(#ffe2a8, #4d3520) }
