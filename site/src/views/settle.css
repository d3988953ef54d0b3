.settle { display: grid; grid-template-columns: 25rem minmax(0, 1fr); gap: 2rem; align-items: start }
.agenda { display: grid; gap: 2rem }
fieldset { display: grid; gap: 0.25rem }

.rule { display: flex; gap: 0.6rem; align-items: start; padding: 0.5rem 0.6rem; border-radius: var(--radius) }
.rule:has(:checked) { background: var(--highlight-wash) }
.rule input { flex: none; margin-top: 0.15rem }
.rule small { display: block }

.cards { display: grid; gap: 0.6rem; margin: 0; padding: 0; list-style: none }

.cards li {
  display: flex;
  gap: 1rem;
  align-items: center;
  justify-content: space-between;
  margin: 0;
  padding-block: 0.8rem;
}

.cards button { flex: none }
.cards .settled { background: transparent }
h3 { display: flex; flex-wrap: wrap; gap: 0.5rem; align-items: center; font-size: 1rem }
.cards p { margin: 0 }
.cards .byline { margin-bottom: 0.35rem; color: var(--muted-foreground); font-size: 0.8125rem }
.remedy { font-weight: 600 }
.settled .remedy { font-weight: 400 }

@media (width < 56rem) {
  .settle { grid-template-columns: minmax(0, 1fr) }
}
