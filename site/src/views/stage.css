.stage { display: grid; grid-template-rows: auto minmax(0, 1fr); gap: 0.6rem; height: 100%; padding: 0.6rem 1rem 0.9rem; background: var(--well) }
.sample { display: flex; justify-content: center; gap: 0.6rem }
.sample label { display: flex; align-items: center; gap: 0.6rem; min-width: 0; color: var(--muted-foreground); font-weight: 400; white-space: nowrap }
.sample input { width: 15rem; min-width: 0; color: var(--foreground) }

/* The picture is as large as will fit, and always fills its element, which the pointer relies on. */
.room { container-type: size; display: grid; place-items: center }
.room > svg { width: min(100cqw, 100cqh * 16 / 9); border-radius: 6px; box-shadow: 0 8px 40px #0009; touch-action: none }

.room :global([data-layer]) { cursor: move }
.selection { fill: none; stroke: #3aa0ff; stroke-width: 1.5; vector-effect: non-scaling-stroke; pointer-events: none }

@media (width >= 1200px) {
  .stage { grid-template-columns: auto minmax(0, 1fr); column-gap: 1rem }
}

@media (width < 860px) {
  .sample label { flex: 1; flex-direction: column; align-items: stretch; gap: 0.2rem }
  .sample input { width: 100% }
}
