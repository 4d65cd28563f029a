.cell { display: grid; grid-area: cell; grid-template: auto auto minmax(0, 1fr) 18px / repeat(2, minmax(0, 1fr)); gap: 2px 12px; padding-top: 6px }
header { grid-column: 1 / -1 }

header { display: flex; align-items: center }
h2 { flex: 1; margin: 0; font-size: 19px; font-weight: 500; letter-spacing: 0 }
p { grid-area: 2 / 1 / 3 / -1; margin: 0 0 4px; color: var(--dim); font-size: 12px; line-height: 22px }
.doubt { color: var(--ink) }

/* This stands at the end of the words' last line, which is the shortest. */
.ignore { grid-area: 2 / 2; place-self: end; height: 24px; min-height: 0; margin-bottom: 3px }
.ignore[aria-pressed=true] { background: var(--dim); color: var(--night) }

.ends { display: flex; justify-content: space-between; padding-top: 4px; color: var(--dim); font-size: 11px }
