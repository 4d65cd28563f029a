.along-track { display: grid; align-content: start; gap: 8px; font-variant-numeric: tabular-nums }

/* The slider's thumbs point with their inner edges, so the chart is a thumb narrower at each side. */
figure { display: grid; gap: 4px; margin: 0 }
.chart, .scale { margin-inline: 16px }

figcaption { display: flex; justify-content: space-between; margin: 0; color: var(--dim); font-size: 12px }

.keys { display: flex; flex-wrap: wrap; gap: 2px 16px; margin: 0; color: var(--dim); font-size: 11px }
.keys > span { display: flex; align-items: center; gap: 6px }
.keys i { width: 12px; height: 12px }

.chart { position: relative; display: grid; height: 110px }
.stretch { position: absolute; inset-block: 0 }
.outline { outline: 1px solid var(--ink); background: rgb(255 255 255 / 0.08) }

.scale { display: flex; justify-content: space-between; color: var(--dim); font-size: 11px }
.scale span { display: flex; justify-content: center; width: 0; white-space: nowrap }

fieldset { display: flex; flex-wrap: wrap; align-items: center; justify-content: space-between; gap: 8px; min-width: 0; margin: 0; padding: 0; border: 0; font-size: 13px }
fieldset > :global(:first-child) { width: 100% }

.lines p { margin: 0 }
