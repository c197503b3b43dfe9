.lane { position: relative; min-height: 24px; touch-action: pan-y }
.playhead { position: absolute; inset-block: 0; z-index: 1; width: 2px; margin-left: -1px; background: var(--playhead); pointer-events: none }

.layer { flex: 1; min-width: 0; box-shadow: inset 0 1px color-mix(in srgb, var(--border) 60%, transparent) }
.selected { border-radius: 6px 0 0 6px; background: var(--muted) }
.name { display: flex; align-items: center; justify-content: start; gap: 0.5rem; height: 25px; min-height: 0; padding: 0 0.5rem; background: none }
.name i { flex: none; width: 10px; height: 10px; border-radius: 3px; box-shadow: 0 0 0 1px #fff5 }
.name span { overflow: hidden; text-overflow: ellipsis; white-space: nowrap }
.selected .name { font-weight: 600 }
.property { align-self: center; padding-inline-start: calc(1rem + 10px); color: var(--muted-foreground); font-size: 12px }

.move { position: absolute; top: calc(50% - 4px); height: 8px; border-radius: 4px; background: color-mix(in srgb, var(--kind) 62%, var(--background)); cursor: pointer }
[data-property] .move { top: calc(50% - 1.5px); height: 3px }
.diamond { position: absolute; top: 0; z-index: 2; width: 20px; min-width: 0; height: 24px; min-height: 0; margin-left: -10px; padding: 0; background: none; cursor: grab; touch-action: none }
.diamond::before { content: ""; position: absolute; inset: 7px 5px; border-radius: 2px; background: var(--foreground); rotate: 45deg }
.diamond:is(:hover, :focus)::before { background: var(--playhead); box-shadow: 0 0 0 2px var(--foreground) }
