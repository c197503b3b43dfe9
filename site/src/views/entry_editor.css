.fields { display: flex; flex-wrap: wrap; align-items: end; gap: 0.6rem }
.fields label { flex: 1 1 7.5rem; min-width: 0; color: var(--muted-foreground); font-weight: 400 }
.fields .words { flex-basis: calc(50% - 0.3rem) }
.fields input { width: 100%; color: var(--foreground) }

.verdict { display: flex; align-items: center; justify-content: space-between; gap: 1rem; min-height: 2.9rem; padding: 0.45rem 0.8rem; border-radius: 6px; background: var(--success-soft) }
.verdict p { margin: 0 }
.verdict b { color: var(--success) }
.verdict button { flex: none }
.flagged { background: var(--destructive-soft) }
.flagged b { color: var(--destructive) }
