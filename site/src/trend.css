.trend { display: grid; grid-auto-flow: column; grid-auto-columns: minmax(var(--build-width), 1fr); min-height: 13rem }

.column {
  display: grid;
  grid-template: auto 1fr auto / 1fr;
  gap: 0.25rem;
  align-items: stretch;
  justify-content: stretch;
  height: auto;
  padding: 0.25rem 3px;
  border-radius: 6px;
  font-size: 0.75rem;
  text-align: center;
}

.column:hover { background: var(--secondary) }
.column[aria-pressed="true"] { background: var(--selected); box-shadow: inset 0 0 0 1.5px var(--ring) }

.stack-of-statuses { display: flex; flex-direction: column-reverse; overflow: hidden; border-radius: 4px; opacity: 0.7 }
.stack-of-statuses > span { transition: height 0.25s }
.column:is(:hover, [aria-pressed="true"]) .stack-of-statuses { opacity: 1 }

.proven-count { color: var(--success); font-weight: 600 }
.build-number { color: var(--muted-foreground) }
[aria-pressed="true"] .build-number { color: var(--primary-text); font-weight: 700 }
