.conditions { display: grid; gap: 6px }
.condition { position: relative; display: grid; grid-template-columns: 1fr 4.2rem 5rem 2.2rem; gap: 6px; align-items: center }
.condition input { width: 100%; min-width: 0 }
.heading { align-items: baseline; margin-bottom: -6px; color: var(--muted-foreground) }
.heading h3 { color: var(--foreground) }
button.small { justify-self: start }
