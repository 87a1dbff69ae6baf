svg {
  --ease: 0.6s ease-in-out;
  display: block;
  width: 100%;
  background: linear-gradient(light-dark(#bcdcf2, #101c30), light-dark(#f4f8f6, #24364a) 85%);
  user-select: none;
  touch-action: none;
}

svg.dragging { --ease: 0s; cursor: grabbing }

.zone { fill: var(--refer); stroke: var(--refer); opacity: 0.13 }
.outline { fill: none; stroke: var(--measure); pointer-events: none }
.intrusions { fill: var(--refer); stroke: var(--refer); opacity: 0.85; mask: url(#inside); pointer-events: none }

@media (prefers-reduced-motion) {
  svg { --ease: 0s }
}
