.lines { position: absolute; max-width: none; overflow: visible; pointer-events: none }
.wire { fill: none; stroke: var(--tone); stroke-width: 2.5 }
.dependency { fill: none; stroke: var(--ink); stroke-width: 1.75 }
.arrow { fill: var(--ink) }
.faded { opacity: 0.2 }
.loose { fill: none; stroke: var(--tone, var(--ink)); stroke-width: 3; stroke-linecap: round }

.cut {
  position: absolute;
  display: grid;
  place-items: center;
  width: 22px;
  height: 22px;
  border-radius: 50%;
  background: var(--sheet);
  box-shadow: 0 0 0 1px var(--muted-foreground);
  font-size: 11px;
  translate: -50% -50%;
}

.cut:hover { background: var(--ink); color: var(--sheet) }
