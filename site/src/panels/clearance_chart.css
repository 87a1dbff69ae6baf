.chart { position: relative; display: flex; gap: 4px; height: 6rem; margin-bottom: 1.3rem }
button { position: relative; display: flex; flex: 1; align-items: end; min-width: 0; height: 100%; padding: 0; border-radius: 4px; --tone: var(--leave) }
button.inside { --tone: var(--refer) }
button:hover, button[aria-pressed="true"] { background: var(--secondary) }
.bar { width: 100%; min-height: 2px; border-radius: 4px 4px 0 0; background: var(--tone); opacity: 0.6 }
[aria-pressed="true"] .bar { opacity: 1 }
.year { position: absolute; inset: 100% 0 auto; color: var(--muted-foreground); font-size: 0.8rem; text-align: center }
.limit { position: absolute; inset-inline: 0; border-top: 1.5px dashed var(--foreground); pointer-events: none }
.limit span { position: absolute; right: 0; bottom: 2px; padding: 0 4px; border-radius: 4px; background: var(--card); font-size: 0.8rem }
