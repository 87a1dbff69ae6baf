.conditions { display: flex; gap: 4px; overflow-x: auto; min-width: 0; padding: 2px }
.conditions button { display: grid; flex: none; gap: 0; padding: 4px 11px; border-radius: 8px; line-height: 1.25; text-align: start }
.conditions button:hover { background: var(--muted) }
.conditions button[aria-pressed="true"] { background: var(--selected); box-shadow: inset 0 0 0 1px var(--ring) }
.conditions b { max-width: 14rem; overflow: hidden; font-weight: 600; text-overflow: ellipsis; white-space: nowrap }
small { color: var(--muted-foreground); font-variant-numeric: tabular-nums }
small.danger { color: var(--refer) }

.timeline { display: flex; flex-wrap: wrap; align-items: center; gap: 8px 22px; padding: 10px 14px }
.play { width: 6rem }
.years { flex: 1 1 20rem; padding-inline: 6px }
.years input { display: block; width: 100%; margin: 0 }

/* The labels have no width, so that each is centered under the slider's thumb. */
.years ol { display: flex; justify-content: space-between; margin: 0; padding: 0 8px; list-style: none }
.years li { display: flex; justify-content: center; width: 0; margin: 0; color: var(--muted-foreground); font-size: 0.8rem }
.years .visit { color: var(--trim); font-weight: 700 }

.moment { display: grid; width: 15rem; margin: 0; line-height: 1.3 }
.trimmed { display: flex; align-items: center; gap: 8px }

@media (max-width: 600px) {
  .conditions { flex-wrap: wrap }
  .years { order: -1; flex-basis: 100% }
  .moment { flex: 1; width: auto }
  .trimmed { flex-basis: 100% }
}

/* A printout keeps only the words that say which condition and year its picture shows. */
@media print {
  .conditions button[aria-pressed="false"], .play, .years, .trimmed { display: none }
  .moment { width: auto }
}
