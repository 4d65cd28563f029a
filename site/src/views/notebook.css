.notebook :global([role=tablist]), .notebook :global([role=tabpanel]) { margin: 0; padding: 0 }
.rows { max-height: 340px; font-variant-numeric: tabular-nums }
.rows :global(tr) { --row-background: var(--panel) }
.rows :global(tbody tr:hover) { --row-background: var(--muted) }
.rows :global(th) { background: var(--panel) }
.rows :global(table) { min-width: 820px }
.rows :global(:is(th, td):first-child) { text-align: start }
.rows :global(th:first-child button) { flex-direction: row; justify-content: start }
.row-link { white-space: nowrap }
i { display: inline-block; width: 9px; height: 9px; margin-right: 8px; border-radius: 50% }

/* The row's link covers the whole row. This lies over it, with room for a press that just misses. */
.heard { position: relative; z-index: 1; display: flex; width: 64px; margin: -8px; padding: 8px }
