.captions { display: grid; grid-template: auto minmax(0, 1fr) / minmax(0, 1fr); gap: 0.6rem; padding: 0.8rem 1rem 0 }
.bar { display: flex; flex-wrap: wrap; justify-content: space-between; gap: 0.5rem }
.scroller { --selected: var(--secondary); max-height: 100% }
.scroller :global(:is(th, td):last-child) { padding-inline-start: 0.5rem }
.bar > :global(:last-child) { flex: 1 1 6rem; width: auto; min-width: 0; max-width: none }
.who { display: grid; gap: 0; width: 100%; height: auto; padding: 0; background: none; text-align: start; white-space: normal; grid-template-columns: 1.7rem minmax(0, 1fr); align-items: baseline; line-height: 1.3; overflow-wrap: anywhere }
.who small { color: var(--muted-foreground); font-weight: 400 }
.position { grid-row: span 2 }
.time { display: grid; gap: 3px; width: 100% }
.spans { display: flex; height: 5px; background: var(--muted) }
.spans i { background: var(--kind) }
.flags { display: inline-grid; justify-items: start; gap: 2px }

@media (width < 860px) {
  .scroller { max-height: 38dvh }
}
