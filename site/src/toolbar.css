.toolbar {
  display: flex;
  align-items: center;
  gap: 6px;
  padding: 8px 16px;
  border-bottom: 1px solid var(--rule);
}

h1 { display: flex; flex: none; align-items: center; gap: 10px; margin: 0 12px 0 0; font-size: 20px }

.title { flex: 1; width: 0; border-color: transparent; background: none; box-shadow: none; font-size: 15px; text-overflow: ellipsis }
.title:hover { border-color: var(--rule) }

@media (max-width: 760px) {
  .toolbar { gap: 3px; padding-inline: 12px 8px }
  h1 { gap: 0; margin: 0 }
  .words { display: none }
  h1 span { width: 0; overflow: hidden; white-space: nowrap }
}
