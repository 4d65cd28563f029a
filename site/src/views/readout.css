.readout { display: grid; grid-area: readout; align-content: start; gap: 1px; font-variant-numeric: tabular-nums; line-height: 1.25 }

p { display: flex; justify-content: space-between; margin: 0; font-size: 13px; font-weight: 600 }
time { order: 1; color: var(--dim); font-weight: 400 }

dl { display: grid; grid-template-columns: 1fr 1fr; gap: 12px; margin: 2px 0 0 }
dt, small { color: var(--dim); font-size: 11px; font-weight: 400 }
dd { margin: 0; font-size: 20px; font-weight: 600 }
