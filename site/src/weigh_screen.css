.picker { flex-wrap: nowrap; gap: 0.375rem }
.day { width: 9.5rem; min-width: 0 }
.tally { display: grid; gap: 0.4rem }
.tally > * { margin: 0 }
.tally progress { width: 100% }
.sheet-time { display: flex; flex-wrap: wrap; align-items: center; gap: 0.25rem 0.75rem }
.sheet-time :global(select) { width: auto }
