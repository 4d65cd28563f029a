.count { position: relative; display: grid; grid-area: count; align-content: start; gap: 4px }
p { margin: 0; color: var(--dim); font-size: 12px; white-space: nowrap }
strong { color: var(--cursor); font-size: 22px; font-weight: 600; font-variant-numeric: tabular-nums; line-height: 1.2 }

.times { display: flex; align-items: center; gap: 6px; color: var(--dim); font-size: 12px }
input { flex: 1; width: 0; min-height: 28px; padding: 2px 8px; background: var(--well); font-variant-numeric: tabular-nums }

small {
  position: absolute;
  z-index: 2;
  inset: calc(100% + 4px) 0 auto;
  padding: 6px 8px;
  border-radius: 6px;
  background: #4a1d2b;
  color: #ffd7de;
}
