.paste { width: 42rem; max-width: calc(100vw - 2rem) }
textarea { width: 100%; height: 16rem; field-sizing: fixed; font-family: ui-monospace, monospace; white-space: pre; tab-size: 12 }
