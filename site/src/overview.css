.bar { display: flex; gap: 2px; height: 14px; margin: 16px 0 8px; overflow: hidden; border-radius: 7px }
.bar i { flex: 1; background: var(--tone) }

.standing { display: flex; align-items: baseline; gap: 10px; padding: 9px 0; border-bottom: 1px solid var(--rule) }
.standing strong { flex: none; color: var(--tone) }
.standing span { display: flex; flex: 1; flex-wrap: wrap; justify-content: end; gap: 4px }

.standing:has(+ .partly) { padding-bottom: 4px; border-bottom: 0 }
.partly { margin: 0; padding-bottom: 9px; border-bottom: 1px solid var(--rule); color: var(--tone); font-size: 13px }

.standing button {
  min-width: 26px;
  height: 26px;
  padding: 0 5px;
  border-radius: 13px;
  background: var(--tone);
  color: var(--sheet);
  font-size: 12px;
  font-weight: 700;
  text-align: center;
}

.missing { display: flex; align-items: baseline; justify-content: start; gap: 10px; width: 100%; padding: 5px 0; overflow-wrap: anywhere }
.missing b { flex: none; padding: 0 5px; border: 1px dashed; border-radius: 4px; color: var(--tone); font-size: 11px }
.missing:hover span { text-decoration: underline }

.hints { display: grid; gap: 8px; margin: 0; padding: 0; color: var(--muted-foreground); list-style: none }
.hints b { color: var(--ink) }
.paste { margin-top: 16px }
