.fields { display: flex; flex-flow: row wrap; gap: 0.5rem; align-items: center; width: auto; max-width: none }
input { width: 5.5rem; text-align: end }
p { flex-basis: 100%; margin: 0 }
.swatch { width: 1rem; height: 1rem; border: 1px solid var(--border); background: var(--range-wash) }
.caption { display: flex; gap: 0.5rem; align-items: center }

@media (width < 30rem) {
  .caption { flex-basis: 100% }
  input { width: 4.25rem }
}
