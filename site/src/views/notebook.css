.notebook :global([role=tablist]), .notebook :global([role=tabpanel]) { margin: 0; padding: 0 }
.rows { max-height: 340px; font-variant-numeric: tabular-nums }
.row-link { white-space: nowrap }
i { display: inline-block; width: 9px; height: 9px; margin-right: 8px; border-radius: 50% }
