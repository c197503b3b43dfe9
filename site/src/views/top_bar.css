header { display: flex; flex-wrap: wrap; align-items: center; gap: 0.2rem 2rem; padding: 0.4rem 1rem; border-bottom: 1px solid var(--border) }
h1 { display: flex; align-items: center; gap: 0.6rem; margin: 0; font-size: 1rem; white-space: nowrap }
.tools { display: flex; align-items: center; gap: 0.25rem; margin-inline-start: auto }
header :global([role="tablist"]) { margin: -0.4rem 0; border: 0; box-shadow: none }
header :global([role="tab"]) { gap: 0.4rem; height: 2.9rem }

@media (width < 860px) {
  header { gap: 0.7rem 1rem; padding-inline: 0.5rem }
  .tools { flex-wrap: wrap }
}

@media (width < 520px) {
  .tools { flex: 1 0 100%; justify-content: space-between; gap: 0 }
  .tools > :global(button:not(.icon)) { padding-inline: 0.45rem }
  .tools > button:not(.icon) > :global(svg) { display: none }
}
