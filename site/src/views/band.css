.band { position: relative; overflow: hidden; background: var(--well); font-size: 11px; line-height: 18px; text-align: center; white-space: nowrap }
.band div { position: absolute; inset-block: 0; container-type: inline-size }

.rest { color: var(--dim) }
.run { background: var(--run) }
.sweep { min-width: 1px; background: var(--sweep); color: var(--night); font-weight: 600 }

@container (width < 56px) { span { display: none } }
