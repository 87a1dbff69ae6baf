.wire, .other-wire { fill: none; stroke: var(--picture-ink); stroke-linecap: round }
.wire { transition: d var(--ease) }
.other-wire { opacity: 0.3 }
.other-wire.measured { stroke: var(--measure); opacity: 1 }
