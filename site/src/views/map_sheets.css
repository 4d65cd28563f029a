.maps { display: grid; grid-area: maps; grid-template: 20px 18px var(--lanes-height) / repeat(2, minmax(0, 1fr)); gap: 2px 12px }

h2, h3 { margin: 0; font-family: var(--font-sans); letter-spacing: 0; white-space: nowrap }
h2 { display: flex; grid-column: 1 / -1; align-items: center; justify-content: space-between; font-size: 13px }
h3 { color: var(--dim); font-size: 11px; font-weight: 400; line-height: 18px; text-align: center }

small { display: flex; align-items: center; gap: 5px; color: var(--dim); font-size: 11px; font-weight: 400 }
.smoothed { margin-inline: 6px auto; color: var(--ink) }
i { width: 12px; height: 12px; outline: 1px solid var(--line) }

.sheet { position: relative; min-height: 0; cursor: pointer }
.chosen { position: absolute; inset-inline: 0; margin-top: -0.5px; outline: 1px solid rgb(255 255 255 / 0.7); pointer-events: none }
