.timing { display: flex; flex-wrap: wrap; align-items: center; gap: 0 0.5rem }
strong { font-family: var(--font-heading); font-size: 1rem }
