.picker { position: relative }

/* The search field lies over the button, so that nothing moves when it opens or closes. */
.picker input { position: absolute; inset: 0; width: 100%; height: 100%; min-height: 0; background: var(--sheet) }

/* The list is as wide as its field, so it stays within the form. The panel's own width is inline. */
.picker :global(.floating-panel) { width: var(--anchor-width) !important }
.picker :global([role="option"]) { padding-block: 5px; white-space: normal }

.source {
  display: grid;
  grid-template-columns: minmax(0, 1fr) auto;
  align-items: baseline;
  gap: 6px;
  width: 100%;
  padding: 5px 8px;
  border-radius: 6px;
  background: var(--sheet);
  box-shadow: inset 0 0 0 1px var(--rule);
  font-size: 13px;
  text-align: start;
}

.source :global(svg) { align-self: center }
.source:hover { box-shadow: inset 0 0 0 1px var(--muted-foreground) }
.undecided { color: light-dark(#996000, #f2bb50); box-shadow: inset 0 0 0 2px }

.old { overflow-wrap: anywhere }
.old b { font-size: 12px }
