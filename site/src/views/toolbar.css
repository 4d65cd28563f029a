.toolbar { display: flex; grid-area: toolbar; flex-wrap: wrap; align-items: center; justify-content: space-between; gap: 6px 14px }
.tools { display: flex; align-items: center; gap: 2px }

.play { width: 84px }
.speed { width: 76px; margin-left: 8px; color: var(--dim); font-size: 12px; white-space: nowrap }
.segmented { background: var(--muted) }

.stepper { gap: 0 }
.stepper span { text-transform: capitalize }
.stepper.run span { color: #8fb8f5 }
.stepper.sweep span { color: var(--sweep) }
