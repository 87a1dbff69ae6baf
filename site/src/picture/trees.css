.tree { --leaf: light-dark(#3f7d48, #3c7a4b) }
.shade-1 { --leaf: light-dark(#2f6b4c, #337154) }
.shade-2 { --leaf: light-dark(#578a3c, #4f8040) }
.growth { fill: var(--new-growth); stroke: var(--new-growth); opacity: 0.8 }
.piece { transition: d var(--ease), stroke-width var(--ease) }
.crown { fill: var(--leaf) }
.leaves { fill: url(#leaves) }
.trunk { fill: light-dark(#5b4430, #7a6047) }
.limbs { fill: none; stroke: light-dark(#5b4430, #7a6047); stroke-linecap: round; opacity: 0.75 }
.tree { cursor: grab }
