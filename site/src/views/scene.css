.scene { display: block; grid-area: scene; align-self: center; width: calc(100% - var(--gutter)); margin-left: var(--gutter); overflow: visible }
text { fill: var(--dim); font-size: 10px; text-anchor: middle }

.glow { opacity: 0.6; filter: blur(5px) }
.gate { fill: var(--dim); transform-box: fill-box; transform-origin: bottom; transition: scale 0.4s }
.gate.open { scale: 1 0.12 }

.tail, .legs { fill: none; stroke: #eeb4b8; stroke-width: 1.8; stroke-linecap: round; stroke-linejoin: round }
.body { fill: #f4f1ea }
.hood { fill: #7d6f68 }
.ear, .nose { fill: #eeb4b8 }
.eye { fill: #120d0d }

.ghost-rat * { fill: none; stroke: currentColor; stroke-width: 1.3 }
.ghost-rat .body { fill: currentColor; fill-opacity: 0.22 }
.ghost-rat .hood { display: none }

.lamp { fill: currentColor; fill-opacity: 0.2 }
.lamp.lit { fill-opacity: 1; filter: drop-shadow(0 0 4px currentColor) }
.lamp.hollow { fill: none; stroke: currentColor }
.lamp.chosen { stroke: var(--ink) }

/* The chosen lamp has a ring anyway, so its ring is broken when it's hollow. */
.lamp.chosen.hollow { stroke-dasharray: 2 1.65 }

@media (width < 820px) {
  .scene { width: 100%; margin: 8px 0 0 }
}

/* On a phone the whole track is small, so the rat and the lamps are drawn larger. */
@media (width < 520px) {
  text { display: none }
  .rat > *, .ghost-rat > * { scale: 1.9 }
  .lamp { r: 6px }
}
