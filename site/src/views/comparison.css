.monitors { display: grid; grid-template-columns: 1fr 1fr; gap: 0.6rem }
figure { position: relative; margin: 0 }
figure > svg { display: block; width: 100%; border-radius: 6px }
figcaption { position: absolute; top: 0; left: 0; margin: 0; padding: 0.2rem 0.6rem; border-radius: 5px 0 6px; background: #0b0d12cc; color: var(--foreground); font-size: 12px; font-variant-numeric: tabular-nums }

.fates { display: grid; grid-template-columns: repeat(auto-fit, minmax(8.5rem, 1fr)); gap: 0.6rem; margin: 0; padding: 0 }
.fates li { display: grid; margin: 0; padding: 0.6rem 0.8rem; border-radius: 6px; background: color-mix(in srgb, var(--kind) 9%, transparent) }
.fates span { display: flex; align-items: center; gap: 0.4rem; color: var(--kind) }
.fates b { font-size: 1.15rem }
.fates small { color: var(--muted-foreground) }
