.audit { display: flex; flex-direction: column; gap: 0.5rem; break-inside: avoid }
dl { display: flex; flex: 1; flex-direction: column; gap: 0.35rem; margin: 0 }
dl div { display: flex; gap: 1rem; align-items: baseline; justify-content: space-between; margin: 0 }
dt { color: inherit; font-size: inherit; font-weight: inherit }
dd { margin: 0; font-variant-numeric: tabular-nums; white-space: nowrap }
small { color: var(--muted-foreground) }
dl .total { margin-top: auto; padding-top: 0.5rem; border-top: 2px solid var(--side); font-size: 1.1rem; font-weight: 700 }

.break-evens { padding-block: 0.5rem }
.break-evens :global(tr:has(.in-range)) { --row-background: var(--highlight-wash) }
.in-range { font-weight: 600 }

@media screen and (width >= 40rem) {
  .break-evens > :global(div) { max-height: 44rem }
}
