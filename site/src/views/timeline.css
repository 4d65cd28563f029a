.timeline {
  display: grid;
  grid-area: timeline;
  grid-template:
    ".      bar" 20px
    "names  plots" 18px
    "names  plots" var(--lanes-height)
    "places plots" var(--position-height)
    ".      axis" 18px
    / var(--gutter) minmax(0, 1fr);
  row-gap: 2px;
  user-select: none;

  --lanes-height: 280px;
  --position-height: 180px;
}

.plots {
  position: relative;
  display: grid;
  grid-area: plots;
  grid-template: subgrid / minmax(0, 1fr);
  cursor: grab;
  touch-action: pan-y;
}

.plots:active { cursor: grabbing }
.plots :global(canvas) { min-height: 0; background: var(--well) }

.lane-names { display: grid; grid-area: names; place-items: center; color: var(--dim); font-size: 11px }
.lane-names span { writing-mode: vertical-rl; rotate: 180deg }

.time-axis { position: relative; grid-area: axis; color: var(--dim); font-size: 11px; font-variant-numeric: tabular-nums }
.time-axis span { position: absolute; translate: -50%; padding-top: 4px; background: linear-gradient(var(--dim) 0 0) top / 1px 4px no-repeat }
