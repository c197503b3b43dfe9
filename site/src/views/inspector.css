aside { overflow-y: auto; border-inline-start: 1px solid var(--border) }
