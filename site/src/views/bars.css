.bars { position: relative; min-height: 0 }
svg { position: absolute; inset: 0; width: 100%; height: 100%; shape-rendering: crispEdges }
.known { fill: var(--well) }

/* This is dashed and as tall as the chart, so it looks like no bar, least of all a short one. */
.unread { stroke: var(--unread); stroke-width: 1; stroke-dasharray: 4 8 }

.key { display: flex; align-items: center; gap: 6px }
.key i { width: 6px; height: 12px; background: repeating-linear-gradient(var(--unread) 0 2px, var(--well) 2px 5px) }
