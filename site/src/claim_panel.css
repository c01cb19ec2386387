.verdict {
  display: grid;
  grid-template-columns: auto 1fr;
  align-items: center;
  gap: 12px;
  margin: 14px 0 0;
  padding: 12px 14px;
  border-radius: 8px;
  font-weight: 600;
}

.alternatives { display: grid; grid-template-columns: minmax(0, 1fr); gap: 5px }
.alternatives :global(.finding) { height: 30px; border-radius: 6px }
.alternatives :global([aria-pressed="true"]) { box-shadow: inset 0 0 0 2px var(--tone) }

/* The claims of the chain hang on a line, like the stops of a route. */
.chain { margin: 0; padding: 0; list-style: none }
.chain > li { position: relative; margin: 0 0 0 4px; padding: 0 0 14px 16px; border-left: 2px solid var(--rule) }
.chain > li:last-child { padding-bottom: 0; border-color: transparent }

.chain > li::before {
  content: "";
  position: absolute;
  left: -7px;
  width: 12px;
  height: 12px;
  border: 2px solid var(--ink);
  border-radius: 50%;
  background: var(--sheet);
}

.chain > li:last-child::before { background: var(--ink) }
h4 { margin: 0 0 6px; font: 700 13px/12px var(--font-sans) }

.fork { display: flex; flex-wrap: wrap; align-items: center; gap: 5px; margin: 8px 0 4px; color: var(--muted-foreground) }
.fork [aria-pressed="true"] { background: var(--ink); color: var(--sheet) }

.included { display: flex; align-items: baseline; gap: 8px; padding: 3px 0 }
.included small { flex: none; color: var(--muted-foreground); font-size: 11px }
.included p { flex: 1; margin: 0; line-height: 1.35; overflow-wrap: anywhere }
.included em { padding: 1px 6px; border-radius: 5px; font-size: 12px; font-style: normal; font-weight: 700 }
.wired { display: flex; flex-wrap: wrap; justify-content: end; gap: 3px; max-width: 96px }

.shortfall { display: grid; grid-template-columns: auto 110px 1fr; align-items: center; gap: 10px; padding: 3px 0 }
