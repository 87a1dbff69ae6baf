.legend { display: flex; flex-wrap: wrap; justify-content: space-between; gap: 2px 24px; padding: 2px 14px 7px; background: var(--soil); font-size: 0.85rem }
ul { display: flex; flex-wrap: wrap; gap: 2px 16px; margin: 0; padding: 0; list-style: none }
li { display: flex; align-items: center; gap: 6px; margin: 0 }
li::before { content: ""; width: 18px; border-radius: 3px }
.blue-wire::before { height: 2px; background: var(--measure) }
.limit::before { height: 11px; background: var(--refer); opacity: 0.25 }
.widest-swing::before { height: 11px; background: var(--measure); opacity: 0.35 }
.intruder::before { height: 11px; border: 2px solid var(--refer); background: light-dark(#dd8f80, #8a4038) }
.new-growth::before { height: 11px; background: var(--new-growth) }
.cut-line::before { border-top: 2px dashed var(--trim); border-radius: 0 }
p { margin: 0; color: var(--measure); font-weight: 600 }
