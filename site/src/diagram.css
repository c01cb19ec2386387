.diagram { position: relative; height: 100% }

#canvas {
  position: absolute;
  inset: 0;
  overflow: clip;
  outline-offset: -2px;
  background: radial-gradient(var(--rule) 1px, transparent 1px) 0 0 / 22px 22px, var(--paper);
  cursor: grab;
  touch-action: none;
  user-select: none;
}

.drawing { position: absolute; transform-origin: 0 0 }

.unseen { position: absolute; bottom: 10px; left: 10px; background: var(--ink); color: var(--sheet) }

.invitation { position: absolute; inset: 35% 16px auto; display: grid; justify-items: center; gap: 12px; text-align: center }
.invitation > * { margin: 0 }
