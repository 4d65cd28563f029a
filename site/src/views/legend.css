.legend { display: flex; flex-wrap: wrap; grid-area: key; gap: 2px 16px; margin: 4px 0 0; color: var(--dim); font-size: 11px }
span { display: flex; align-items: center; gap: 6px }
.hint { margin-left: auto }

.truth { width: 18px; height: 1.5px; background: white }
.reading { width: 22px; height: 8px; background: linear-gradient(90deg, #c48cff, #2fe0d6, #ffe255, #ff4682) }
.firing { width: 6px; height: 6px; border-radius: 50% }
.sweep { width: 5px; height: 11px; background: var(--sweep) }

@media (width < 820px) { .hint { margin-left: 0 } }
