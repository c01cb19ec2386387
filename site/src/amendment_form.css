.amended { display: grid; gap: 14px; padding: 12px; border-radius: 8px; background: var(--paper) }
.amended-claim { display: grid; gap: 4px }
.amended-claim + .amended-claim { padding-top: 12px; border-top: 1px solid var(--rule) }
.amended p { margin: 0; overflow-wrap: anywhere }

.top { display: flex; flex-wrap: wrap; align-items: baseline; justify-content: space-between; gap: 2px 12px }
.replaced { overflow-wrap: anywhere }
.shift { color: var(--muted-foreground); font-size: 13px; line-height: 22px }
.shift b { padding: 2px 6px; border-radius: 5px; font-size: 12px; white-space: nowrap }

.amended-feature { display: grid; grid-template-columns: 34px minmax(0, 1fr) minmax(0, 1fr); align-items: baseline; gap: 2px 10px }
.amended-feature > small { color: var(--muted-foreground); font-size: 11px }

.losses ul { margin: 4px 0 0 }

@media (max-width: 600px) {
  .amended-feature { grid-template-columns: 30px minmax(0, 1fr) }
  .amended-feature > :global(.picker) { grid-column: 2 }
}
