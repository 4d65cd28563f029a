.overall { display: grid; align-content: start; gap: 12px }

@media (width >= 900px) {
  .trial { grid-template-columns: repeat(2, minmax(0, 1fr)); column-gap: 40px }
  .trial > header { grid-column: 1 / -1 }
}

.score { display: grid; grid-template-columns: repeat(3, 1fr); gap: 12px; margin: 0 }
.score div { display: flex; flex-direction: column-reverse; justify-content: flex-end }
dd { margin: 0; font-size: 24px; font-weight: 600; font-variant-numeric: tabular-nums; line-height: 1.2 }
dt, figcaption { color: var(--dim); font-size: 12px; font-weight: 400 }

figure { display: grid; gap: 4px; margin: 0 }
figcaption { display: flex; justify-content: space-between; margin: 0 }
.misses { display: grid; height: 52px; cursor: pointer }

fieldset { display: grid; gap: 12px; min-width: 0; margin: 0; padding: 0; border: 0 }
fieldset > p { margin: 0; color: var(--dim) }

.choices { display: grid; grid-template-columns: 170px minmax(0, 1fr); align-items: center; gap: 6px 10px; font-size: 13px; font-variant-numeric: tabular-nums }
.choices input { width: 100%; margin: 0 }
.presets { display: flex; flex-wrap: wrap; gap: 6px }
