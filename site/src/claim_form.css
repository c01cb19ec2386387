.naming { display: grid; grid-template-columns: 84px 1fr; align-items: start; gap: 12px }
.naming input { width: 100% }
.field { display: grid; gap: 6px }
.field strong { font-weight: 500 }
.draft { flex: 1 }
.draft-row { display: flex; align-items: center; gap: 4px }
.draft-row textarea { flex: 1; width: 0; min-width: 0; min-height: 0; resize: none }
.tags { display: flex; flex-wrap: wrap; gap: 3px; max-width: min(140px, 17vw) }
.rewording { display: flex; flex-wrap: wrap; align-items: center; justify-content: space-between; gap: 2px 12px; margin-top: 4px }
.add { justify-self: start }
