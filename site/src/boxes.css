/* The sizes that wires depend on are set from layout.stet, so outlines here are shadows. */
.document, .claim {
  position: absolute;
  border-radius: 9px;
  background: var(--sheet);
  box-shadow: 0 0 0 1px var(--rule), 0 2px 8px #0000000f;
}

.document {
  display: flex;
  align-items: center;
  gap: 10px;
  padding: 0 10px;
  box-shadow: 0 0 0 1.5px var(--tone);
  text-align: start;
}

.document.selected { box-shadow: 0 0 0 3px var(--tone), 0 6px 20px #00000024 }

/* The mark sits on the card's edge, so that it takes no room from the name. */
.main-mark {
  position: absolute;
  top: -9px;
  right: 10px;
  padding: 0 6px;
  border-radius: 5px;
  background: var(--tone);
  color: var(--sheet);
  font-size: 11px;
  font-weight: 700;
  line-height: 16px;
}

.vacant {
  position: absolute;
  display: flex;
  align-items: center;
  gap: 8px;
  border: 1.5px dashed var(--muted-foreground);
  border-radius: 9px;
}

.names { display: grid; flex: 1; line-height: 1.3 }
.names small { color: var(--muted-foreground); font-size: 12px }

.heading { display: flex; justify-content: start; align-items: center; gap: 8px; width: 100%; padding: 0 10px }
.heading span { font: 700 16px/1.3 var(--font-heading) }

.heading b {
  flex: none;
  min-width: 22px;
  padding: 0 5px;
  border-radius: 11px;
  background: var(--ink);
  color: var(--sheet);
  font-size: 12px;
  line-height: 22px;
  text-align: center;
}

.feature {
  position: relative;
  display: flex;
  align-items: center;
  gap: 6px;
  padding: 0 8px;
  box-shadow: inset 0 1px var(--rule);
  font-size: 13px;
  line-height: 17px;
}

/* A mark goes under the label, and the two fit in the height of a one-line feature. */
.margin { display: grid; flex: none; justify-items: center; gap: 1px }
.margin:has(:global(.new)) .label { line-height: 12px }
.margin :global(.new) { padding: 0 2px; font-size: 10px; line-height: 12px }

.label { min-width: 26px; color: var(--muted-foreground); font-size: 11px; text-align: center }
.feature.is-unfound { color: var(--tone) }
.feature.is-unfound .label { border-radius: 4px; outline: 1px dashed; color: inherit; font-weight: 700 }

.text { display: -webkit-box; -webkit-box-orient: vertical; overflow: hidden; overflow-wrap: anywhere }
.lines-1 { -webkit-line-clamp: 1 }
.lines-2 { -webkit-line-clamp: 2 }
.lines-3 { -webkit-line-clamp: 3 }
.lines-4 { -webkit-line-clamp: 4 }

.sockets {
  position: absolute;
  left: 100%;
  display: flex;
  background: linear-gradient(var(--rule) 0 0) 0 50% / calc(100% - 11px) 1.5px no-repeat;
}

.socket { display: grid; place-items: center; height: 26px; border-radius: 11px; background: none }

.socket span {
  width: 9px;
  height: 9px;
  overflow: hidden;
  border-radius: 50%;
  box-shadow: inset 0 0 0 1.5px color-mix(in srgb, var(--tone) 45%, var(--paper));
  color: transparent;
  font-size: 10px;
  font-weight: 700;
  line-height: 17px;
  text-align: center;
  transition: width 0.12s, height 0.12s;
}

.socket:hover span { width: 15px; height: 15px; box-shadow: inset 0 0 0 2px var(--tone) }
.socket[aria-pressed="true"] span { width: 17px; height: 17px; background: var(--tone); box-shadow: none; color: var(--sheet) }

.claim :global(.finding:last-child) { border-radius: 0 0 9px 9px }

.claim { transition: opacity 0.15s }
.claim.selected { box-shadow: 0 0 0 2px var(--ink), 0 6px 20px #00000024 }
.faded:where(:not(:hover, :focus-within)) { opacity: 0.45 }

.target { border-radius: 9px; outline: 3px solid var(--primary-text) }
.claim.target, .claim:has(.target) { opacity: 1 }

.outlet {
  position: absolute;
  top: 8px;
  right: -10px;
  display: grid;
  place-items: center;
  width: 20px;
  height: 20px;
  border-radius: 50%;
  background: var(--sheet);
  box-shadow: 0 0 0 1px var(--muted-foreground);
  font-size: 11px;
  cursor: crosshair;
}

.outlet:hover { background: var(--ink); color: var(--sheet) }
