.plan:focus { outline: none }
.filtered { color: var(--warning); font-weight: 600 }
.overview { display: grid; grid-template-columns: repeat(auto-fit, minmax(min(22rem, 100%), 1fr)); gap: 1rem 2.5rem }
.overview > .stack { --gap: 0.75rem; justify-content: space-between }

.confidence { display: grid; grid-template: auto auto / auto auto 1fr; grid-auto-flow: column; column-gap: 1.25rem }
.confidence small { color: var(--muted-foreground) }
.confidence b { font-size: 2.5rem; font-weight: 650; line-height: 1.1 }
.confidence :global(svg) { grid-area: 2 / 2; align-self: center; width: 1.5rem; height: 1.5rem; color: var(--muted-foreground) }
.confidence :global(svg) ~ * { grid-column: 3 }
.forecast { margin: 0; min-height: 3em }

.bookings { display: flex; height: 2rem; overflow: hidden; border-radius: 6px; background: var(--secondary) }

.bookings > span {
  display: grid;
  place-items: center;
  container-type: inline-size;
  background: var(--primary);
  box-shadow: inset -2px 0 var(--card);
  color: var(--primary-foreground);
  font-size: 0.75rem;
  font-weight: 600;
  white-space: nowrap;
}

@container (max-width: 2rem) {
  .bookings span span { display: none }
}

.hours { display: flex; flex-wrap: wrap; gap: 0.25rem 1rem; align-items: center; justify-content: space-between }
.hours > :global(.payoff) { width: 100% }
.next-step { margin: 0; color: var(--muted-foreground); font-size: 0.8125rem }
.hours-field { display: flex; gap: 0.75rem; align-items: center; font-weight: 600 }
.hours-field input { width: 4.5rem; text-align: end }
