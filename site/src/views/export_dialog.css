.export { width: 40rem; max-width: calc(100vw - 2rem) }
footer { justify-content: flex-end }
ul { max-height: min(15rem, 25dvh); margin: 0; padding: 0; overflow-y: auto }
li { display: flex; align-items: center; justify-content: space-between; gap: 1rem; margin: 0; padding-block: 0.4rem; border-top: 1px solid var(--border) }
li button { flex: 0 1 auto; color: inherit; text-align: start; white-space: normal }
.long span { white-space: nowrap }

/* With both lists, the buttons should still be in view. */
ul:has(~ ul), ul ~ ul { max-height: min(15rem, 20dvh) }
