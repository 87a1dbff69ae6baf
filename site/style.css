@import "stet/look";

@palette { color: #2f6b4c; gray: warm }

:root {
  --font-size: 15px;
  --refer: light-dark(#c62f2f, #ff7b72);
  --trim: light-dark(#b45a00, #ffb454);
  --leave: light-dark(#2f6b4c, #7fcf9c);
  --hold: light-dark(#616161, #b3b3b3);
  --measure: light-dark(#1c5fc4, #82b8ff);
  --new-growth: light-dark(#9cc964, #79a850);
  --soil: light-dark(#efe6d2, #24211b);
  --picture-ink: light-dark(#1f2a33, #e8eef2);
}

html, body { background: var(--sidebar) }

/* state/screen.stet knows this width and padding. */
.page { max-width: 1440px; margin-inline: auto; padding: 0 16px 32px }

.stage {
  overflow: hidden;
  border: 1px solid var(--border);
  border-radius: 12px;
  background: var(--card);
}

.toolbar { display: flex; flex-wrap: wrap; align-items: center; gap: 8px 16px; min-height: 60px; padding: 6px 10px }

main { display: grid; grid-template-columns: minmax(0, 1fr); gap: 14px; align-items: start }

@media screen and (min-width: 1100px) {
  main { grid-template-columns: minmax(0, 1fr) 28rem }
  .stage { grid-column: 1 / -1 }
}

/* The panels of fields. */
.editor { padding-top: 8px }
.panel { display: grid; gap: 12px; padding-top: 12px }
.panel h3 { margin: 4px 0 0; font-size: 1rem }
.fields { display: grid; grid-template-columns: repeat(3, minmax(0, 1fr)); gap: 10px; align-items: end }
.fields.two { grid-template-columns: repeat(2, minmax(0, 1fr)) }
.fields .whole { grid-column: 1 / -1 }
.fields input, .fields select { width: 100%; min-width: 0 }
.fields .muted { white-space: nowrap }
input:invalid { color: var(--refer) }
.hint { margin: 0; color: var(--muted-foreground); font-size: 0.87rem }

@media (max-width: 480px) {
  .fields { grid-template-columns: repeat(2, minmax(0, 1fr)) }
}

/* Each action has one color, in the picture, the list and the panels. */
.refer { --tone: var(--refer) }
.trim { --tone: var(--trim) }
.leave { --tone: var(--leave) }
.hold { --tone: var(--hold) }

.verdict {
  padding: 3px 10px;
  border-radius: 99px;
  background: color-mix(in srgb, var(--tone) 11%, transparent);
  color: var(--tone);
  font-size: 0.87rem;
  font-weight: 600;
  white-space: nowrap;
}

.verdict.refer { background: var(--tone); color: var(--card) }

.page > footer { margin-top: 14px }

/* The tags run along the bottom of the picture, so the zoom buttons go in the sky. */
.stage .zoomable-buttons { inset-block: 8px auto }

/* In one column, the fields stay next to the picture that they change. */
@media screen and (max-width: 1099px) {
  .work { order: 1 }
}

@media screen {
  .print-only { display: none }
}

@media print {
  :root { --font-size: 12px }
  .page .screen-only, .stage .zoomable-buttons { display: none }
  html, body { background: none }
  main { display: block; print-color-adjust: exact }
  main > * { margin-bottom: 10px }
  .basis p { margin: 0; font-size: 0.87rem }
}
