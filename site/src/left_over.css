h3 { margin: 0 0 0.5rem; font-size: 0.875rem }
dl { display: grid; grid-template-columns: auto 1fr; gap: 0.375rem 1.5rem; align-items: baseline; margin: 0 }
dt { color: var(--muted-foreground); font-weight: 400 }
dd { margin: 0 }

@media (max-width: 560px) {
  dl { grid-template-columns: 1fr }
}
