.odds { display: grid; grid-template-columns: 17rem minmax(0, 1fr); gap: 1rem 2.5rem; align-items: center; break-inside: avoid }
.histogram { padding-inline: 1rem; font-size: 0.75rem }
.bars { display: flex; align-items: end; height: 8rem; border-bottom: 1px solid var(--foreground) }

.bars span {
  flex: 1;
  margin-inline: 1px;
  border-radius: 2px 2px 0 0;
  background: var(--side);
  opacity: 0.8;
  print-color-adjust: exact;
}

.ticks { position: relative; height: 1.5rem; color: var(--muted-foreground) }
.ticks span { position: absolute; top: 0.25rem; translate: -50% }
.key { display: flex; gap: 1rem; justify-content: space-between; max-width: none; margin: 0 }

@media (width < 56rem) {
  .odds { grid-template-columns: minmax(0, 1fr) }
  .ticks { font-size: 0.625rem }
}
