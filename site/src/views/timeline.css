.timeline {
  display: grid;
  grid-area: timeline;
  grid-template:
    ".      bar   . maps" 20px
    ".      plots . maps" 18px
    "names  plots . maps" var(--lanes-height)
    "places plots . cell" var(--position-height)
    ".      axis  . cell" 18px
    ".      key   . cell" auto
    / var(--gutter) minmax(0, 1fr) var(--alley) var(--side);
  row-gap: 2px;
  user-select: none;

  /* The lanes grow a pixel at a time, so that all forty are the same height. */
  --lanes-height: 240px;
  --position-height: clamp(160px, 20vh, 240px);
}

@media (height >= 880px) { .timeline { --lanes-height: 280px } }
@media (height >= 960px) { .timeline { --lanes-height: 320px } }

.plots {
  position: relative;
  display: grid;
  grid-area: plots;
  grid-template: subgrid / minmax(0, 1fr);
  cursor: grab;
}

.plots:active { cursor: grabbing }
.plots :global(canvas) { min-height: 0; background: var(--well) }

.playhead { position: absolute; inset-block: 0; width: 1px; translate: -50%; background: rgb(255 255 255 / 0.85); pointer-events: none }
.playhead::before { content: ""; position: absolute; left: -4.5px; border: 5px solid transparent; border-top: 7px solid white }

.lanes { position: relative; min-height: 0 }
.lane-glow { position: absolute; inset-inline: 0; margin-top: -0.5px; background: rgb(255 255 255 / 0.1); pointer-events: none }

.lane-names { position: relative; display: flex; grid-area: names; align-items: center; color: var(--dim); font-size: 11px }
.lane-names > span { writing-mode: vertical-rl; rotate: 180deg }
.lane-mark { position: absolute; right: 2px; display: flex; align-items: center }
.lane-name { position: absolute; right: 10px; display: flex; align-items: center; color: var(--ink); font-weight: 600 }

.time-axis { position: relative; grid-area: axis; color: var(--dim); font-size: 11px; font-variant-numeric: tabular-nums }
.time-axis span { position: absolute; translate: -50%; padding-top: 4px; background: linear-gradient(var(--dim) 0 0) top / 1px 4px no-repeat }

@media (width < 820px) {
  .timeline {
    grid-template:
      ".      bar" 26px
      ".      plots" 18px
      "names  plots" var(--lanes-height)
      "places plots" 140px
      ".      axis" 18px
      ".      key" auto
      ".      ." 10px
      "maps   maps" auto
      "cell   cell" 180px
      / var(--gutter) minmax(0, 1fr);
  }

  .lane-names > span { display: none }
}

@media (width < 520px) { .time-axis span:nth-child(even) { display: none } }
