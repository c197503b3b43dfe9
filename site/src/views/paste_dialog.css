.paste { width: 66rem; max-width: calc(100vw - 2rem) }

/* Only what's between the heading and the buttons scrolls, so the buttons stay in view. */
.paste[open] { display: flex; flex-direction: column }
.contents { display: grid; grid-template: auto minmax(0, 1fr) auto / minmax(0, 1fr); min-height: 0 }
.sides { display: grid; grid-template-columns: repeat(2, minmax(0, 1fr)); align-items: start; gap: 1rem 1.5rem; margin: -4px; padding: 4px; overflow-y: auto }
.sides > .empty { align-self: center }
textarea { width: 100%; height: min(16rem, 30dvh); field-sizing: fixed; font-family: ui-monospace, monospace; white-space: pre; tab-size: 12; unicode-bidi: plaintext }

/* A line that ran off to the left couldn't be scrolled to. */
textarea.wrapped { white-space: pre-wrap }

.sources { overflow-wrap: anywhere }
.sources:empty { position: absolute }
.sources ul { margin: 0; padding-inline-start: 1.2rem }
.sources p { margin: 0.5rem 0 0 }

@media (width < 860px) {
  .sides { grid-template-columns: minmax(0, 1fr) }
  textarea { height: min(16rem, 18dvh) }
}
