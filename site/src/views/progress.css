.making { display: flex; flex-wrap: wrap; align-items: center; justify-content: flex-end; gap: 0.4rem 0.8rem; padding: 0.4rem 1rem; background: var(--muted); font-variant-numeric: tabular-nums; white-space: nowrap }
progress { flex: 1 1 6rem; width: 6rem }
