.stage { display: flex; flex-direction: column; height: 100% }
.tabs { flex: none; margin: 0; padding-inline: 16px }
.panel { flex: 1; min-height: 0; margin: 0; padding: 0 }
.chart { --background: var(--sheet); position: relative; height: 100%; padding: 16px; overflow: auto }
