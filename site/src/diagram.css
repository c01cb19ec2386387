.canvas {
  position: relative;
  height: 100%;
  background: radial-gradient(var(--rule) 1px, transparent 1px) 0 0 / 22px 22px, var(--paper);
}

.drawing { position: absolute; inset: 24px }
