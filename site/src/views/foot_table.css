.foot-table { display: grid; grid-template-columns: minmax(0, 1fr); gap: 0.5rem; align-content: start; break-inside: avoid }
.foot-table :global(table) { font-size: 0.875rem }
.foot-table p { margin: 0 }
header { display: flex; gap: 1rem; align-items: center; justify-content: space-between; min-height: 2rem }
