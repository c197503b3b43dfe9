aside { overflow-y: auto; border-inline-start: 1px solid var(--border) }
aside :global([role="tablist"]) { margin: 0; padding-inline: 1rem }
aside :global([role="tabpanel"]) { margin: 0; padding: 0 }
