.schedule :global(table) { font-size: 0.875rem }
.schedule :global(th), .schedule :global(th button) { height: auto; white-space: normal; text-align: end }

/* Item and Description are text, so their headings start where their cells do. */
.schedule :global(th:nth-child(-n + 2)), .schedule :global(th:nth-child(-n + 2) button) { text-align: start }
.schedule :global(td.side-a), .schedule :global(td.side-b) {
  background: color-mix(in srgb, var(--side) 6%, transparent);
}

.high { margin-right: 0.2rem; color: var(--side); font-size: 0.75rem; font-weight: 600 }
.high :global(svg) { display: inline; margin-right: 0.15rem; vertical-align: -0.15em }
.difference { display: inline-grid; min-width: 6rem; justify-items: end; color: var(--side) }
.bar { min-width: 2px; height: 4px; border-radius: 2px; background: var(--side) }

@media (width < 40rem) {
  .difference { justify-items: start }
}
