.bars { position: relative; min-height: 0 }
svg { position: absolute; inset: 0; width: 100%; height: 100%; shape-rendering: crispEdges }
.known { fill: var(--well) }
