@import "stet/look";

@palette { color: #ffc857; gray: cool }

:root {
  --font-size: 14px;
  --spacing: 3.5px;
  --radius: 7px;
  --well: #0b0d12;

  /* Each kind of part has one color, wherever it's drawn. */
  --fixed: #ffc857;
  --stretch: #4fd1c5;
  --repeat: #b79cff;
  --playhead: #ff5d73;
}

.kind-fixed { --kind: var(--fixed) }
.kind-stretch { --kind: var(--stretch) }
.kind-repeat { --kind: var(--repeat) }

.app { display: grid; grid-template: auto minmax(0, 1fr) / minmax(0, 1fr); height: 100dvh }

/* A row of the timeline has a label and then a lane. In a layer, the handle takes some of the label's room. */
.timeline-row { display: grid; grid-template-columns: calc(var(--labels) - var(--indent, 0px)) minmax(0, 1fr) }
