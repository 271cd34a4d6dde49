.damage { display: flex; flex-wrap: wrap; gap: 0.75rem; align-items: start; margin: 0.75rem var(--gutter) }
.stack { --gap: 0.25rem; flex: 1 1 18rem; min-width: 0 }
ul { margin: 0; padding: 0; list-style: none }

/* This may be the only copy of the board's results, so a long text scrolls, and is never cut. */
code { display: block; width: fit-content; max-height: 8rem; overflow-y: auto; overflow-wrap: anywhere }
