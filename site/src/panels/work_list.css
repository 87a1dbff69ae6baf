header { display: flex; flex-wrap: wrap; gap: 8px 16px; justify-content: space-between; margin-bottom: 12px }
h2 { font-size: 1.1rem }
hgroup, hgroup p, .tallies { margin: 0 }
.tallies { display: flex; flex-wrap: wrap; gap: 6px; align-items: start }
.cell { display: grid; line-height: 1.3 }
.cell b { font-weight: 600; font-variant-numeric: tabular-nums }
.cell small { color: var(--muted-foreground) }
.cell .caution { color: var(--trim); font-weight: 600 }
.position { display: block; color: var(--muted-foreground); white-space: nowrap }
.row-link { font-weight: 600; text-align: start }

/* The columns share the width by what's in them, and wrap sooner than be cut off. */
.work :global(table) { table-layout: auto; min-width: 0 }
.work :global(td) { white-space: normal; overflow-wrap: anywhere }
.row-link, .cell { min-width: 5rem }
