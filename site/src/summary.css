.summary { display: grid; gap: 1rem; --bar-height: 0.875rem }

.scope { margin: 0 0 0.125rem; color: var(--primary-text); font-size: 0.8125rem; font-weight: 600 }
h2 { margin: 0; font-size: clamp(1.35rem, 2.3vw, 2rem); line-height: 1.2; letter-spacing: -0.02em }
h2 span { display: inline-block; white-space: pre-wrap }
.on-paper { color: var(--muted-foreground); font-weight: 500 }

.totals { display: grid; grid-template-columns: repeat(4, 1fr); gap: 0.75rem 1.5rem; margin: 0 }
.totals > div { display: grid; grid-template-columns: auto 1fr; column-gap: 0.75rem; align-content: start }
dt { display: flex; gap: 0.4rem; align-items: center; grid-column: 2; font-weight: 600; color: var(--foreground) }
dd { margin: 0; font-size: 0.8125rem }
.total { grid-area: 1 / 1 / 3; font-size: 2.5rem; font-weight: 650; line-height: 1.05; color: var(--status-ink) }

@media (max-width: 760px) {
  .totals { grid-template-columns: 1fr 1fr }
  .total { grid-row: 1; font-size: 1.75rem }
  dd.muted { grid-column: 1 / -1 }
}
