.explorer { display: grid; grid-template-columns: 18rem minmax(0, 1fr); gap: 1.5rem }

.bench { display: grid; grid-template-columns: minmax(0, 1fr); gap: 0.75rem }
header, .scoreboard { display: flex; gap: 0.5rem 2rem; align-items: center; justify-content: space-between }
.rates { display: flex; flex: none; gap: 1.5rem; margin: 0; text-align: end }
.rates dt { max-width: 11rem; overflow: hidden; font-size: 0.75rem; text-overflow: ellipsis; white-space: nowrap }
.rates dd { margin: 0; font-size: 1rem; font-variant-numeric: tabular-nums }

.scoreboard { padding: 0.7rem 1rem; border-radius: var(--radius); background: var(--paper); transition: background 0.2s }
.scoreboard p { margin: 0 }
.reversed { background: var(--highlight-wash) }
.outcome { font-size: 1.05rem; font-weight: 700 }
.tried { max-height: 5rem; overflow-y: auto; font-size: 0.8125rem }
.forms { display: flex; flex-wrap: wrap; gap: 0.75rem 2rem; align-items: start; justify-content: space-between }

@media (width < 56rem) {
  .explorer { grid-template-columns: minmax(0, 1fr) }
  header, .scoreboard { flex-direction: column; align-items: start }
  .rates { flex-wrap: wrap; row-gap: 0.25rem; text-align: start }
}
