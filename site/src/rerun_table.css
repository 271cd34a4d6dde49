.rerun { display: grid; grid-template-columns: auto 1fr; column-gap: 0.5rem; align-items: center; text-align: start }
.rerun b { font-weight: 550 }
.rerun small { grid-column: 2; color: var(--muted-foreground); font-weight: 400 }
.actions { display: flex; gap: 0.25rem; justify-content: end }
