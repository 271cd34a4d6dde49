.changes {
  position: sticky;
  top: var(--top-bar-height);
  grid-area: changes;
  height: calc(100dvh - var(--top-bar-height));
  overflow-y: auto;
  padding: 1.25rem 0.75rem;
  border-inline-end: 1px solid var(--border);
  background: var(--card);
  scrollbar-width: thin;
}

h2, h3, p { margin: 0; padding-inline: 0.625rem }
h2 { font-size: 1rem }
p { color: var(--muted-foreground); font-size: 0.8125rem }
.later { padding-block: 0.25rem; font-style: italic }

.builds { display: grid; gap: 0.75rem; margin-top: 0.875rem }
h3 { display: flex; justify-content: space-between; margin-bottom: 0.25rem; font-size: 0.75rem }
h3 { color: var(--muted-foreground); letter-spacing: 0.05em; text-transform: uppercase }
h3 small { font: inherit; font-weight: 400 }

.change {
  display: grid;
  grid-template-columns: auto 1fr;
  gap: 0.125rem 0.5rem;
  align-items: center;
  width: 100%;
  padding: 0.4rem 0.625rem;
  border-radius: var(--radius);
  text-align: start;
}

.change:hover { background: var(--secondary) }
.change[aria-pressed="true"] { background: var(--selected); box-shadow: inset 0 0 0 1.5px var(--ring) }
.change > b, .reach { grid-column: 1 / -1 }
.change > b { font-weight: 550; white-space: pre-wrap; overflow-wrap: anywhere }
.change small { color: var(--muted-foreground); font-size: 0.75rem }
.impact { text-align: end; white-space: nowrap }
.impact em { color: var(--warning); font-style: normal; font-weight: 600 }

.reach { display: flex; height: 0.375rem; overflow: hidden; border-radius: 3px; background: var(--accent) }

/* With no room for a column, the changes become a row that scrolls sideways. */
@media (max-width: 900px) {
  .changes { position: static; height: auto; padding: 1rem 0.625rem 0.5rem; border: 1px solid var(--border); border-radius: 12px }
  .builds { display: flex; overflow: auto; padding-bottom: 0.5rem }
  .builds > section { flex: none }
  .builds > .later { flex: 0 0 6rem }

  /* A build grows sideways, two changes at a time, and its heading stays in view. */
  .build-changes { display: grid; grid-auto-flow: column; grid-template-rows: auto auto; grid-auto-columns: 16.5rem; align-items: start }
  h3 { position: sticky; inset-inline-start: 0; width: 16.5rem }

  /* If long titles need more height than this, the row scrolls downward too. */
  .changes { display: flex; flex-direction: column; max-height: 28rem }
}
