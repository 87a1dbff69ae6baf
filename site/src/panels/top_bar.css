.top-bar { display: flex; flex-wrap: wrap; align-items: center; justify-content: space-between; gap: 4px 16px; padding: 10px 0 }
hgroup { display: flex; flex-wrap: wrap; align-items: center; gap: 0 14px; min-width: 0; margin: 0 }
h1 { display: flex; align-items: center; gap: 8px; margin: 0; font-size: 1.3rem }
h1 :global(svg) { color: var(--primary-text) }
p { margin: 0 }
.span-name { margin-inline-start: auto; font-weight: 600; overflow-wrap: anywhere }
.earlier { white-space: normal; overflow-wrap: anywhere }
.row { --gap: 4px }

@media (max-width: 1260px) {
  hgroup p { display: none }
}

@media (max-width: 600px) {
  .span-name { margin-inline-start: 0 }
}
