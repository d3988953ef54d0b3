.verdict {
  display: grid;
  grid-template-columns: minmax(0, 1fr) auto;
  gap: 1.25rem 3rem;
  align-items: center;
  padding-block: 0.75rem 1.5rem;
}

.eyebrow {
  display: flex;
  flex-wrap: wrap;
  gap: 0.25rem 0.75rem;
  align-items: center;
  color: var(--muted-foreground);
  font-size: 0.875rem;
}

.provisional, .low-mark {
  padding: 0.1rem 0.55rem;
  border-radius: 1rem;
  font-size: 0.75rem;
  font-weight: 600;
  white-space: nowrap;
}

.provisional { border: 1px solid var(--highlight); color: var(--highlight) }
.low-mark { background: var(--side); color: var(--paper); print-color-adjust: exact }

h1 {
  margin-block: 0.4rem 0.5rem;
  font-size: clamp(1.5rem, 2.8vw, 2.25rem);
  font-weight: 400;
  line-height: 1.15;
  overflow-wrap: anywhere;
}

h1 em { display: block; color: var(--highlight) }
.detail { max-width: 42rem; color: var(--muted-foreground) }
.bid-totals { display: grid; grid-template-columns: 1fr 1fr; gap: 0.1rem 1.75rem }

.bid-total {
  display: grid;
  grid-row: span 3;
  grid-template-rows: subgrid;
  max-width: 16rem;
  padding-top: 0.6rem;
  border-top: 3px solid var(--side);
}

h2 {
  display: flex;
  flex-wrap: wrap;
  gap: 0.25rem 0.5rem;
  align-items: center;
  min-height: 1.5rem;
  font: 600 0.9375rem var(--font-sans);
}

.figure { margin: 0; font-size: clamp(1.2rem, 2.2vw, 1.7rem); font-variant-numeric: tabular-nums }
.pending, .submitted { color: var(--muted-foreground) }
.submitted { margin: 0; font-size: 0.8125rem }

@media (width < 56rem) {
  .verdict { grid-template-columns: minmax(0, 1fr) }
  .bid-totals { column-gap: 1rem }
}
