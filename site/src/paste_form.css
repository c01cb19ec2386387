.readings { display: grid; gap: 10px; max-height: 30vh; padding: 12px; overflow-y: auto; border-radius: 8px; background: var(--paper) }
.reading ul { margin: 2px 0 0; overflow-wrap: anywhere }
