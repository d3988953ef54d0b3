ul {
  display: grid;
  grid-template-columns: repeat(auto-fit, minmax(min(16rem, 100%), 1fr));
  gap: 0.75rem;
  margin: 0;
  padding: 0;
  list-style: none;
}

li { display: flex; flex-direction: column; gap: 0.5rem; align-items: start; margin: 0; break-inside: avoid }
h3 { font-size: 1rem }
p { margin: 0 }
.quantities { max-height: 9rem; overflow-y: auto; color: var(--muted-foreground); font-size: 0.8125rem }
.reversal .result { margin-top: auto; color: var(--side); font-weight: 700 }

@media print {
  .quantities { max-height: none }
}
