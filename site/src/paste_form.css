textarea { height: 170px; field-sizing: fixed }
.readings { display: grid; gap: 10px; max-height: 30vh; padding: 12px; overflow-y: auto; border-radius: 8px; background: var(--paper) }
.reading ul, .left-out ul { margin: 2px 0 0; overflow-wrap: anywhere }
.badge { margin-left: 8px }
.left-out { max-height: 20vh; overflow-y: auto }
