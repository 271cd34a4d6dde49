.lifeline { display: grid; grid-auto-flow: column; grid-auto-columns: minmax(var(--build-width, 0px), 1fr); width: 100% }
.scale { color: var(--muted-foreground); font-size: 0.6875rem; font-weight: 400; text-align: center }
.scale .chosen { color: var(--primary-text); font-weight: 700 }

.moment {
  position: relative;
  display: grid;
  place-items: center;
  height: 1.75rem;
  background: linear-gradient(var(--status), var(--status)) center / 100% 5px no-repeat;
}

.moment.chosen { background-color: var(--selected) }
.moment.later { opacity: 0.25 }

/* A square can hide most of its line, so the line goes round a pass that has been overruled. */
.moment { --line: var(--status) }
.moment[data-status="failed"] :global([data-status="proven"]) { box-shadow: 0 0 0 2px var(--line) }

.changed::before {
  content: "";
  position: absolute;
  inset: 0.4rem auto 0.4rem -1px;
  width: 2px;
  border-radius: 1px;
  background: var(--foreground);
}

.key { display: flex; flex-wrap: wrap; gap: 0 1rem; margin: 0; color: var(--muted-foreground); font-size: 0.75rem }
.key > span { display: flex; gap: 0.375rem; align-items: center }
.key .moment { width: 2px }
