.ranges { min-height: 0; max-height: 100%; margin: 0 0.75rem 0.75rem }
.ranges :global(td) { height: auto; padding-block: 0.25rem; white-space: normal }
.ranges :global(:is(td, th)) { padding-inline: 0.5rem }
.accepted { color: var(--accept); font-weight: 600 }
.rejected { color: var(--loop) }

/* A touch screen's larger text wouldn't fit the columns. */
@media (pointer: coarse) { .ranges :global(td) { font-size: 0.875rem; line-height: 1.5rem } }
