.making { display: flex; align-items: center; gap: 0.8rem; padding: 0.4rem 1rem; background: var(--muted); font-variant-numeric: tabular-nums; white-space: nowrap }
progress { flex: 1; min-width: 0 }
