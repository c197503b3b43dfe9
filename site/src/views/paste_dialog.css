.paste { width: 42rem; max-width: calc(100vw - 2rem) }
textarea { width: 100%; height: min(16rem, 30dvh); field-sizing: fixed; font-family: ui-monospace, monospace; white-space: pre; tab-size: 12 }
.sources { overflow-wrap: anywhere }
.sources:empty { position: absolute }
.sources ul { margin: 0; padding-inline-start: 1.2rem }
.sources p { margin: 0.5rem 0 0 }
