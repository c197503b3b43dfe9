.transport { display: flex; align-items: center; gap: 2px }
.play { min-width: 5.6rem }
.clock { min-width: 8.5rem; margin-inline-start: 0.5rem; color: var(--muted-foreground); font-variant-numeric: tabular-nums; white-space: nowrap }
.clock b { margin-inline-end: 0.3rem; color: var(--foreground); font-weight: 600 }
.scrubber { display: flex; flex: 1; flex-wrap: wrap; align-items: center; gap: 0.5rem }
.scrubber input { flex: 1; min-width: 8rem }
