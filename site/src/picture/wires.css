.wire, .other-wire { fill: none; stroke: var(--picture-ink); stroke-linecap: round }
.wire { transition: d var(--ease) }
.other-wire { opacity: 0.3 }
.other-wire.measured { stroke: var(--measure); opacity: 1 }
.reach { fill: none; stroke: var(--measure); stroke-opacity: 0; cursor: grab }
.reach:hover { stroke-opacity: 0.2 }
