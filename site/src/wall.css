.wall { display: grid; gap: 0.375rem }
.wall-row { display: grid; grid-template-columns: 7.75rem minmax(0, 1fr) 3.25rem; gap: 0.5rem; align-items: center }
.subsystem { padding: 0.3rem 0.5rem; margin-inline-start: -0.5rem; border-radius: 6px; font-weight: 500; text-align: start }
.subsystem:hover { background: var(--secondary) }
.subsystem[aria-pressed="true"] { background: var(--selected); box-shadow: inset 0 0 0 1.5px var(--ring) }
.tiles { display: grid; grid-template-columns: repeat(10, minmax(0, 2.75rem)); gap: 0.25rem }
.score { text-align: end; color: var(--muted-foreground); font-size: 0.8125rem; white-space: nowrap }
.score b { color: var(--foreground) }

.tile { position: relative; height: 2rem; min-height: 0; padding: 0; border-radius: 5px; transition: scale 0.1s }

/* It's the face that fades, since fading the button would fade its focus ring too. */
.face {
  position: absolute;
  inset: 0;
  display: grid;
  place-items: center;
  border-radius: inherit;
  transition: background-color 0.25s, opacity 0.25s;
}

.tile :global(svg) { width: 0.875rem; height: 0.875rem; stroke-width: 2.5 }
.faded .face { opacity: 0.14 }
.tile:hover { scale: 1.1 }

.critical .face::after {
  content: "";
  position: absolute;
  inset: 3px 3px auto auto;
  width: 5px;
  height: 5px;
  border-radius: 50%;
  background: currentColor;
}

@media (max-width: 560px) {
  .wall-row { grid-template-columns: 1fr auto; row-gap: 0.125rem }
  .tiles { grid-area: 2 / 1 / 3 / 3 }
}
