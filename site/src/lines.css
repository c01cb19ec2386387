.lines { position: absolute; max-width: none; overflow: visible; pointer-events: none }
.wire { fill: none; stroke: var(--tone); stroke-width: 2.5 }
.dependency { fill: none; stroke: var(--ink); stroke-width: 1.75 }
.arrow { fill: var(--ink) }
.faded { opacity: 0.2 }
