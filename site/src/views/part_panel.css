.choice { display: grid; justify-content: start; gap: 0.15rem; height: auto; padding: 0.65rem 0.8rem; border: 1px solid var(--border); background: none; font-weight: 400; line-height: 1.35; text-align: start; white-space: normal }
.choice:hover { background: var(--muted) }
.choice[aria-pressed="true"] { border-color: var(--kind); background: color-mix(in srgb, var(--kind) 14%, transparent) }
.choice b { display: flex; align-items: center; gap: 0.4rem; color: var(--kind); font-weight: 600 }
.choice small { color: var(--muted-foreground) }
