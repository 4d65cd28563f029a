.cursor-bar { position: relative; grid-area: bar; outline: none; background: rgb(255 217 138 / 0.05); cursor: col-resize; touch-action: pan-y }

.reach, .shade, .line, .handle { position: absolute; inset-block: 0 }

.reach {
  container-type: inline-size;
  background: rgb(255 217 138 / 0.2);
  color: var(--cursor);
  font-size: 11px;
  line-height: 20px;
  text-align: center;
  white-space: nowrap;
}

@container (width < 84px) { span { display: none } }

.handle { width: 12px; background: var(--cursor); cursor: ew-resize }
.handle.first { translate: -100%; border-radius: 6px 0 0 6px }
.handle.second { border-radius: 0 6px 6px 0 }
.handle.away { opacity: 0.4 }

/* A finger needs more to aim at than the handle itself. */
@media (pointer: coarse) {
  .handle::before { content: ""; position: absolute; inset: -10px 0 }
  .handle.first::before { left: -14px }
  .handle.second::before { right: -14px }
}

.shade { background: rgb(255 217 138 / 0.045); pointer-events: none }
.line { width: 1px; translate: -50%; background: rgb(255 217 138 / 0.65); pointer-events: none }
