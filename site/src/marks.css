.tag {
  flex: none;
  padding: 1px 6px;
  border-radius: 5px;
  background: var(--tone);
  color: var(--sheet);
  font-size: 12px;
  font-weight: 700;
  line-height: 18px;
}

.new {
  display: inline-block;
  flex: none;
  padding: 0 4px;
  border-radius: 4px;
  background: var(--ink);
  color: var(--sheet);
  font-size: 11px;
  font-weight: 700;
  line-height: 16px;
}

.finding {
  display: flex;
  align-items: center;
  justify-content: start;
  gap: 10px;
  width: 100%;
  padding: 0 8px 0 14px;
  border-radius: 0;
  font-size: 12px;
  font-weight: 700;
}

.finding:hover { background: color-mix(in srgb, var(--tone) 18%, var(--sheet)) }

.reach { display: flex; gap: min(2px, 1%); height: 10px; overflow: hidden }
.reach i { flex: 1; border-radius: 2px; background: color-mix(in srgb, var(--rule) 70%, transparent) }
.reach .filled { background: var(--tone) }
