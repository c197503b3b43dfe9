.preview { max-height: min(28rem, 55dvh) }
.preview :global(table) { min-width: 0 !important }
.time { display: grid; justify-items: end; gap: 2px }
.words { overflow-wrap: anywhere }

@media (width < 860px) {
  .preview { max-height: 35dvh }
}
