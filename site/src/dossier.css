.dossier { width: min(34rem, 100vw); max-width: 100vw }
.pages { display: grid; grid-template-columns: minmax(0, 1fr); gap: 1.125rem }
header { display: flex; gap: 1rem; align-items: start; justify-content: space-between }
h2, h3, p { margin: 0 }
h2 { font-size: 1.375rem; line-height: 1.25 }
h3 { font-size: 0.9375rem }
h3 small { display: inline }
small, .history, .chain, hgroup p { color: var(--muted-foreground); font-size: 0.8125rem; font-weight: 400 }

.finding {
  display: grid;
  gap: 0.375rem;
  padding: 0.75rem 1rem;
  border-radius: var(--radius);
  background: color-mix(in srgb, var(--status) 15%, transparent);
}

.test-card { display: grid; gap: 0.5rem; padding-top: 1rem; border-top: 1px solid var(--border) }
.history { margin-top: -0.375rem }
.missed { padding-inline-start: 0.75rem; border-inline-start: 2px solid var(--border) }
.missed b { font-weight: 550; white-space: pre-wrap; overflow-wrap: anywhere }
.chain { line-height: 1.7 }
code { color: var(--foreground) }
code.touched { background: var(--warning-soft); color: var(--warning); font-weight: 700 }
