.overview { position: relative; grid-area: overview; height: 26px; margin-left: var(--gutter); border-radius: 4px; background: var(--well); cursor: pointer; user-select: none }
svg { display: block; width: 100%; height: 100% }
polyline { fill: none; stroke: #52648a; stroke-width: 1; vector-effect: non-scaling-stroke }

.frame {
  position: absolute;
  inset-block: 0;
  min-width: 2px;
  border-radius: 2px;
  outline: 1.5px solid var(--ink);
  background: rgb(255 255 255 / 0.14);
}
