.ribbon { width: 100%; overflow: visible; cursor: ew-resize; touch-action: pan-y; user-select: none }
text { fill: var(--muted-foreground); font-size: 15px }
rect { fill: var(--kind); stroke: var(--well); stroke-width: 2 }
.held { fill: color-mix(in srgb, var(--kind) 30%, var(--well)) }
.held-note { fill: var(--foreground); text-anchor: middle }
.band { fill: var(--kind); opacity: 0.17 }
.overrun { fill: #0b0d12aa; stroke: var(--destructive); stroke-dasharray: 5 4 }
.overrun-note { fill: var(--destructive); text-anchor: end }
.needle { fill: none; stroke: var(--playhead); stroke-width: 2.5 }
circle { fill: var(--playhead); stroke: white; stroke-width: 2 }

@media (width < 860px) {
  text { font-size: 22px }
}
