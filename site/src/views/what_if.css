.explorer { display: grid; grid-template-columns: 18rem minmax(0, 1fr); gap: 1.5rem }

/* The list takes its height from the chart beside it, and scrolls if it's longer. */
.items { display: flex; flex-direction: column; gap: 0.4rem; contain: size }
.items h2 { padding-inline: 0.7rem; color: var(--muted-foreground); font: 600 0.8125rem var(--font-sans) }
ul { margin: 0; padding: 2px; overflow-y: auto; list-style: none }
li { margin: 0 }

li button {
  display: grid;
  grid-template-columns: minmax(0, 1fr) auto;
  gap: 0 0.5rem;
  align-items: center;
  width: 100%;
  padding: 0.35rem 0.7rem;
  border-radius: var(--radius);
  text-align: start;
}

li button:hover { background: color-mix(in srgb, var(--foreground) 5%, transparent) }
li button[aria-pressed=true] { background: var(--sheet); box-shadow: 0 0 0 1.5px var(--foreground) }
.item-name { overflow: hidden; font-weight: 600; text-overflow: ellipsis; white-space: nowrap }
.change { grid-row: span 2; padding: 0.15rem 0.45rem; border-radius: 1rem; font-variant-numeric: tabular-nums }
.in-range { background: var(--highlight-wash); color: var(--highlight); font-weight: 700 }
small { color: var(--muted-foreground); font-size: 0.75rem }

.bench { display: grid; grid-template-columns: minmax(0, 1fr); gap: 0.75rem }
header, .scoreboard { display: flex; gap: 0.5rem 2rem; align-items: center; justify-content: space-between }
.rates { display: flex; flex: none; gap: 1.5rem; margin: 0; text-align: end }
.rates dt { max-width: 11rem; overflow: hidden; font-size: 0.75rem; text-overflow: ellipsis; white-space: nowrap }
.rates dd { margin: 0; font-size: 1rem; font-variant-numeric: tabular-nums }

.scoreboard { padding: 0.7rem 1rem; border-radius: var(--radius); background: var(--paper); transition: background 0.2s }
.scoreboard p { margin: 0 }
.reversed { background: var(--highlight-wash) }
.outcome { font-size: 1.05rem; font-weight: 700 }
.tried { font-size: 0.8125rem }
.forms { display: flex; flex-wrap: wrap; gap: 0.75rem 2rem; align-items: start; justify-content: space-between }

@media (width < 56rem) {
  .explorer { grid-template-columns: minmax(0, 1fr) }
  .items { contain: none }
  ul { display: flex; overflow-x: auto }
  li { flex: none; max-width: 19rem }
  header, .scoreboard { flex-direction: column; align-items: start }
  .rates { flex-wrap: wrap; row-gap: 0.25rem; text-align: start }
}
