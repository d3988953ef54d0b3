.toolbar {
  display: flex;
  flex-wrap: wrap;
  gap: 0.25rem 1rem;
  align-items: center;
  justify-content: space-between;
  margin-bottom: 0.4rem;
  padding-block: 0.6rem;
  border-bottom: 1px solid color-mix(in srgb, currentColor 15%, transparent);
}

.name { display: flex; gap: 0.6rem; align-items: center; margin: 0; font: 1.15rem var(--font-heading) }
.name svg { width: 1.5rem; height: 1.5rem }
path { stroke: var(--side); stroke-width: 2.5; stroke-linecap: round }
.tools { display: flex; flex-wrap: wrap; gap: 0.15rem; align-items: center }
