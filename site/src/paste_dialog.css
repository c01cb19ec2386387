textarea { height: 170px; field-sizing: fixed }
.badge { margin-left: 8px }
.left-out { max-height: 20vh; overflow-y: auto }
.left-out ul { margin: 2px 0 0; overflow-wrap: anywhere }
