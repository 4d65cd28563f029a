.guide { display: flex; flex-wrap: wrap; align-items: center; gap: 6px 24px }
.guide :global([role=tablist]) { flex-wrap: wrap; max-width: 100%; margin: 0; gap: 0 18px }
.caption { flex: 1 1 560px; display: flex; align-items: center; gap: 12px; min-height: 40px; margin: 0; padding: 0; line-height: 1.4 }
.caption p { flex: 1; margin: 0 }
.caption strong { color: var(--cursor); font-weight: inherit }

/* A label takes clicks from the whole of its tab. */
.guide :global([role=tab]) { position: relative }
.label::before { content: ""; position: absolute; inset: 0 }

b { margin-right: 6px; color: var(--primary-text); font-weight: 600 }
