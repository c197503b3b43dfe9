@import "stet/look";

@palette { color: #ffc857; gray: cool }

:root {
  --font-size: 14px;
  --spacing: 3.5px;
  --radius: 7px;
  --well: #0b0d12;

  /* Each kind of part has one color, wherever it's drawn. */
  --fixed: #ffc857;
  --stretch: #4fd1c5;
  --repeat: #b79cff;
  --playhead: #ff5d73;
}

.kind-fixed { --kind: var(--fixed) }
.kind-stretch { --kind: var(--stretch) }
.kind-repeat { --kind: var(--repeat) }

.app { display: grid; grid-template: auto auto minmax(0, 1fr) / minmax(0, 1fr); height: 100dvh }

/* The second row is for the progress of a download. */
.app > main { grid-row: 3 }
.screen { height: 100%; margin: 0; padding: 0; overflow-y: auto }

/* A row of the timeline has a label and then a lane. In a layer, the handle takes some of the label's room. */
.timeline-row { display: grid; grid-template-columns: calc(var(--labels) - var(--indent, 0px)) minmax(0, 1fr) }

/* The inspector's panels are groups of settings, each with its label beside its field. */
.settings { display: grid; grid-template-columns: minmax(0, 1fr); gap: 0.45rem; padding: 0.9rem 1rem }
.settings + .settings { border-top: 1px solid var(--border) }
.settings h2 { margin: 0 0 0.2rem; font-size: 0.875rem }
.setting { display: grid; grid-template-columns: var(--setting-label, 8rem) minmax(0, 1fr); align-items: center; gap: 0.5rem; font-weight: 400 }
.setting > * { grid-area: auto; order: 0 }
.setting > span:first-child { color: var(--muted-foreground) }
.title-row { display: flex; align-items: center; gap: 0.3rem; margin-bottom: 0.3rem }
.title-row input { min-width: 0; font-weight: 600 }
.title-row input:not([type="color"]) { flex: 1 }
