:global(tr):has(.current) { --row-background: var(--paper) }
.alike { display: block; color: var(--muted-foreground) }
.pill.pill { height: 28px; padding-inline: 10px; border-radius: 6px }
.score { display: grid; gap: 2px; min-width: 90px; color: var(--muted-foreground); line-height: 1.2 }
.whole { color: var(--ink); font-weight: 700 }
