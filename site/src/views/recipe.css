.segmented { background: var(--muted) }

.charts { display: grid; grid-template-columns: 1fr auto 1fr auto 1fr; align-items: center; gap: 10px }
.charts b { color: var(--dim); font-size: 24px; font-weight: 400; text-align: center }

figure { display: grid; gap: 4px; min-width: 0; margin: 0 }
figcaption { display: flex; align-items: baseline; justify-content: space-between; gap: 6px; margin: 0; color: var(--ink); font-size: 13px; white-space: nowrap }
small { color: var(--dim); font-size: 11px }

.chart { position: relative; display: grid; height: 130px; cursor: crosshair }
.picked { position: absolute; inset-block: 0; width: calc(100% / 60); outline: 1px solid var(--ink); pointer-events: none }

.scale { position: relative; display: flex; justify-content: space-between; color: var(--dim); font-size: 11px }
.bridge { position: absolute; translate: -50% }

footer { display: flex; flex-wrap: wrap; align-items: center; gap: 6px 20px }
.place { flex: 0 1 200px; width: 200px }
.smooth[aria-pressed=true] { background: var(--dim); color: var(--night) }
output { font-variant-numeric: tabular-nums }

@media (width < 640px) {
  .charts { grid-template-columns: 1fr; gap: 0 }
  .chart { height: 70px }
  .place { flex-grow: 1 }
}
