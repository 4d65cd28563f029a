.help { width: min(880px, 100vw - 24px); max-width: none; background: var(--panel) }
header { display: flex; align-items: center; justify-content: space-between }
h2 { margin: 0; font-family: var(--font-heading); font-size: 24px; font-weight: 500 }
h3 { margin: 14px 0 2px; font-size: 14px }
p { margin: 0; color: var(--dim) }
p + p { margin-top: 6px }

.parts { display: grid; grid-template-columns: 3fr 2fr; gap: 0 36px; margin: 0 }
.parts :global(dl) { gap: 3px 12px; margin-top: 6px; font-size: 13px }

@media (width < 720px) { .parts { grid-template-columns: 1fr } }
