header { display: flex; gap: 1rem; align-items: center; justify-content: space-between; margin-bottom: 0.5rem }
ol { margin: 0; padding-left: 1.4rem }
li { margin-block: 0.6rem 0; break-inside: avoid }
