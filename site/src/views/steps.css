.steps { display: none; grid-row: span 2; align-content: safe center; justify-items: start; gap: 0.6rem; width: 14rem; overflow-y: auto; color: var(--muted-foreground) }
h2 { margin: 0; color: var(--foreground); font-size: 1.2rem; line-height: 1.2 }
ol { margin: 0; padding-inline-start: 1.2rem }
li + li { margin-top: 0.4rem }
b { color: var(--kind); font-weight: 600 }

@media (width >= 1200px) {
  .steps { display: grid }
}
