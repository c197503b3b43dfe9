.timeline { --labels: 10rem; display: grid; grid-template: auto minmax(0, 1fr) / minmax(0, 1fr); height: 100%; user-select: none }
.toolbar { display: flex; flex-wrap: wrap; align-items: center; gap: 0.25rem; padding: 0.4rem 0.6rem }
.split-part { margin-inline-start: auto }
.rows { overflow: hidden auto }
.pinned { position: sticky; top: 0; z-index: 3; background: var(--background) }
.heading { align-self: center; padding-inline-start: 28px; color: var(--muted-foreground) }

.ruler { height: 24px; cursor: ew-resize }
.ruler span { position: absolute; bottom: 2px; padding-inline-start: 4px; border-left: 1px solid var(--input); color: var(--muted-foreground); font-size: 11px; line-height: 14px }
.ruler :global(.playhead)::before { content: ""; position: absolute; top: 0; left: -5px; width: 12px; height: 12px; background: inherit; clip-path: polygon(0 0, 100% 0, 100% 55%, 50% 100%, 0 55%) }

.parts { height: 50px }
.part { container-type: inline-size; position: absolute; top: 0; display: grid; align-content: center; justify-content: start; gap: 0; height: 44px; min-width: 0; padding: 0; overflow: hidden; border-radius: 6px; background: color-mix(in srgb, var(--kind) 17%, var(--background)); box-shadow: inset 0 -2px var(--kind); color: var(--kind); line-height: 1.25; text-align: start; white-space: nowrap }
.part:hover { background: color-mix(in srgb, var(--kind) 26%, var(--background)) }
.part[aria-pressed="true"] { background: var(--kind); color: var(--well) }
.part b { display: flex; align-items: center; gap: 0.35rem; padding-inline: 0.7rem; font-weight: 600 }
.part small { padding-inline: 0.7rem; color: inherit; font-size: 11px }
.part-end { position: absolute; top: 0; z-index: 1; width: 14px; height: 44px; margin-left: -7px; cursor: col-resize; touch-action: none }
.part-end::before { content: ""; position: absolute; inset: 11px 5px; border-radius: 2px; background: var(--muted-foreground); box-shadow: 0 0 0 2px var(--background) }
.part-end:hover::before { inset-block: 3px; background: var(--foreground) }

.layers { --indent: 28px; display: block; margin: 0; padding: 0 }
.layers :global(li) { display: flex; align-items: start; gap: 0; min-height: 0; margin: 0; padding: 0; border: 0; border-radius: 0; background: none }
.layers :global(li > button) { flex: none; width: 28px; min-width: 0; height: 25px; min-height: 0; margin: 0; padding: 5px 9px; opacity: 0.55 }

/* A narrow part has room for only its icon. */
@container (width < 6rem) {
  .part :is(small, span) { display: none }
}

@media (width < 860px) {
  .timeline { --labels: 6.5rem }
  .split-part { margin-inline-start: 0 }
}
