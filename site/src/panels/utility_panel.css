.conditions { display: grid; gap: 6px }
.condition { position: relative; display: grid; grid-template-columns: minmax(0, 1fr) 3.4rem 3.8rem 3.2rem 2.2rem; gap: 6px; align-items: center }
.condition input { width: 100%; min-width: 0 }
.heading { align-items: end; margin-bottom: -6px; color: var(--muted-foreground) }
.heading h3 { color: var(--foreground) }
button.small { justify-self: start }

/* On a phone, each name has a row to itself. */
@media (max-width: 480px) {
  .conditions { gap: 14px }
  .condition { grid-template-columns: repeat(3, minmax(0, 1fr)) 2.2rem }
  .condition > :first-child { grid-column: 1 / -1 }
}
