.left-out { max-height: 15rem; margin: 0; padding: 0; overflow-y: auto }
.left-out li { display: flex; align-items: center; justify-content: space-between; gap: 1rem; margin: 0; padding-block: 0.4rem; border-top: 1px solid var(--border) }
.left-out button { flex: 0 1 auto; color: inherit; text-align: start; white-space: normal }
