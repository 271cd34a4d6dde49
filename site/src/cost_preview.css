.cost { display: grid; flex: none; gap: 0.25rem; padding: 0.75rem 1rem; border-radius: var(--radius); background: var(--secondary) }
h3, p, ul, li { margin: 0 }
h3 { font-size: 0.875rem }
ul { display: flex; flex-wrap: wrap; gap: 0.25rem; padding: 0; list-style: none }
li { padding: 0 0.3rem; border-radius: 4px; background: var(--warning-soft); color: var(--warning); font-size: 0.75rem; font-weight: 600 }
