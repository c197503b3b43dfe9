.check { display: grid; grid-template: minmax(0, 1fr) / clamp(26rem, 37vw, 40rem) minmax(0, 1fr); height: 100% }
.timed { grid-template-columns: clamp(32rem, 44vw, 46rem) minmax(0, 1fr) }
.chosen { display: grid; grid-template-columns: minmax(0, 1fr); grid-auto-rows: max-content; gap: 0.9rem; padding: 0.8rem 1.2rem; overflow-y: auto; border-inline-start: 1px solid var(--border); background: var(--well) }

@media (width < 860px) {
  .check { display: block; height: auto }
}
