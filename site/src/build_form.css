.build-form { width: min(36rem, 100vw - 1rem); max-width: none; padding: 0 }

form { display: flex; flex-direction: column; gap: 0.75rem; max-width: none; padding: 1.25rem }

/* Where there's room, only the changes scroll, so the cost and the buttons stay in sight. */
@media (min-height: 36rem) {
  form { max-height: calc(100dvh - 3rem) }
}

h2, p, footer { margin: 0 }
h2 { font-size: 1.125rem }

/* The padding is for the focus rings, which the scrolling would cut off. */
.entries { display: grid; gap: 0.75rem; min-height: 8rem; margin: -0.375rem; padding: 0.375rem; overflow-y: auto; outline: none }
.entries > button { justify-self: start }

fieldset {
  display: grid;
  grid-template-columns: auto minmax(0, 1fr) auto;
  gap: 0.375rem 0;
  align-items: center;
  min-width: 0;
  margin: 0;
}

label { grid-column: 1; margin-inline-end: 0.75rem }
.fault { grid-column: 2; color: var(--destructive); font-size: 0.8125rem }
fieldset :global(.multi-select:has([aria-invalid="true"])) { border-color: var(--destructive) }
.remove { grid-area: 1 / 3; margin-inline-start: 0.25rem }
