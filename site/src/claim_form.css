.naming { display: grid; grid-template-columns: 84px 1fr; align-items: start; gap: 12px }
.naming input { width: 100% }
.field { display: grid; gap: 6px }
.field strong { font-weight: 500 }
.draft-row { display: flex; flex: 1; flex-wrap: wrap; align-items: center; gap: 4px }
.draft-row textarea { flex: 1 0 160px; min-height: 0; resize: none }
.add { justify-self: start }
