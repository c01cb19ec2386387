.inspector { position: relative; height: 100%; padding: 14px 20px 24px; overflow-y: auto; outline: none }
.inspector :global(header) { display: flex; align-items: start }
.inspector :global(h2) { flex: 1; margin: 3px 0 0; overflow-wrap: anywhere }
.inspector :global(h2 > span) { font-weight: 400 }

.inspector :global(h3) {
  margin: 20px 0 10px;
  color: var(--muted-foreground);
  font: 700 11px/1.3 var(--font-sans);
  letter-spacing: 0.06em;
  text-transform: uppercase;
}

.inspector :global(.actions) { display: flex; flex-wrap: wrap; gap: 6px; margin-top: 8px }
