/* The list takes its height from the chart beside it, and scrolls if it's longer. */
.items { display: flex; flex-direction: column; gap: 0.4rem; contain: size }
.items h2 { padding-inline: 0.7rem; color: var(--muted-foreground); font: 600 0.8125rem var(--font-sans) }
ul { margin: 0; padding: 2px; overflow-y: auto; list-style: none }
li { margin: 0 }

li button {
  display: grid;
  grid-template-columns: minmax(0, 1fr) auto;
  gap: 0 0.5rem;
  align-items: center;
  width: 100%;
  padding: 0.35rem 0.7rem;
  border-radius: var(--radius);
  text-align: start;
}

li button:hover { background: color-mix(in srgb, var(--foreground) 5%, transparent) }
li button[aria-pressed=true] { background: var(--sheet); box-shadow: 0 0 0 1.5px var(--foreground) }
.item-name { overflow: hidden; font-weight: 600; text-overflow: ellipsis; white-space: nowrap }
.change { grid-row: span 2; padding: 0.15rem 0.45rem; border-radius: 1rem; font-variant-numeric: tabular-nums }
.in-range { background: var(--highlight-wash); color: var(--highlight); font-weight: 700 }
small { color: var(--muted-foreground); font-size: 0.75rem }

@media (width < 56rem) {
  .items { contain: none }
  ul { display: flex; overflow-x: auto }
  li { flex: none; max-width: 19rem }
}
