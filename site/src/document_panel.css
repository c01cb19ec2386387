.reference { margin: 0; overflow-wrap: anywhere }
.main-box { display: grid; gap: 2px; margin-top: 14px }
.extent { margin: 14px 0 0; padding: 12px 14px; border-radius: 8px; font-weight: 600 }

.disclosure { display: flex; align-items: center; gap: 8px; min-height: 32px; padding: 2px 0 }
.disclosure label { flex: 1; font-weight: 400; line-height: 1.3; overflow-wrap: anywhere }
.disclosure small { margin-right: 3px; color: var(--muted-foreground); font-size: 11px }
.passage { flex: none; width: 96px; min-height: 28px; font-size: 12px }
