/* A data table reaches a little past its sides, which would make the dialog scroll sideways. */
.preview { max-height: min(28rem, 55dvh); margin-inline: 0; padding-inline: 0 }
.preview :global(table) { min-width: 0 !important }
.time { display: grid; justify-items: end; gap: 2px }
.words { overflow-wrap: anywhere }

@media (width < 860px) {
  .preview { max-height: 35dvh }
}
