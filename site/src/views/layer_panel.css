input[type="color"] { flex: none; width: 2.2rem }
.property { --setting-label: 3.6rem; display: grid; grid-template-columns: minmax(0, 1fr) auto 7rem; align-items: center; gap: 0.3rem }
.property button { background: none }
.property .animated { color: var(--fixed) }
.property [aria-pressed="true"] :global(svg) { fill: currentColor }
