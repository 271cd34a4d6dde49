@import "stet/look";

/* Green, amber and red belong to the statuses, so the controls are blue. */
@palette { color: #3b5bdb; gray: cool }

:root { --radius: 8px; --font-size: 14px; --gutter: clamp(0.75rem, 2vw, 1.5rem); --top-bar-height: 3.25rem }
body { min-height: 100dvh; background: var(--sidebar); font-variant-numeric: tabular-nums }

/* An element with a data-status has that status's colors, and a .fill is painted in them. */
[data-status="proven"] {
  --status: light-dark(#17895e, #35b884);
  --status-ink: var(--success);
  --on-status: light-dark(#fff, #04261a);
  --pattern: none;
}

[data-status="stale"] {
  --status: light-dark(#f6bb42, #e9ae35);
  --status-ink: var(--warning);
  --on-status: #4a3000;
  --pattern: repeating-linear-gradient(135deg, #fff4 0 3px, transparent 3px 7px);
}

[data-status="failed"] {
  --status: light-dark(#d23b45, #f2666e);
  --status-ink: var(--destructive);
  --on-status: light-dark(#fff, #33060a);
  --pattern: none;
}

[data-status="untested"] {
  --status: light-dark(#ccd2dd, #454c5b);
  --status-ink: var(--muted-foreground);
  --on-status: light-dark(#454c5b, #ccd2dd);
  --pattern: none;
}

.fill { background: var(--pattern), var(--status); color: var(--on-status); print-color-adjust: exact }
.swatch { display: inline-grid; place-items: center; flex: none; width: 1.125rem; height: 1.125rem; border-radius: 4px }
.swatch svg { width: 0.75rem; height: 0.75rem; stroke-width: 3 }
.status-badge { display: inline-flex; gap: 0.375rem; align-items: center; vertical-align: top; color: var(--status-ink); font-weight: 600 }

.requirement-links { display: inline-flex; flex-wrap: wrap; gap: 0.25rem }
.requirement-link { padding: 0.1rem 0.4rem; border-radius: 4px; background: var(--secondary); font-size: 0.75rem; white-space: nowrap }
.requirement-link:hover { background: var(--accent) }
.requirement-link.critical { font-weight: 700 }
.requirement-link.critical::after { content: " •" / "" }

.status-bar { display: flex; gap: 2px; height: var(--bar-height, 0.375rem) }
.status-bar > span { border-radius: 3px; transition: width 0.25s }

/* The changes run down the side, and everything else is stacked beside them. */
.dashboard {
  display: grid;
  grid-template: "changes ." auto "changes ." auto "changes ." auto "changes ." 1fr / 18.5rem minmax(0, 100rem);
  gap: 1.25rem var(--gutter);
  padding-inline-end: var(--gutter);
}

.dashboard > :first-child { margin-top: 1.25rem }
.dashboard > :last-child { align-self: start; margin-bottom: 2rem }

@media (max-width: 900px) {
  .dashboard { grid-template: "." "changes" / minmax(0, 1fr); padding-inline: var(--gutter) }
}

.charts { display: flex; flex-wrap: wrap; gap: 1.25rem }
.charts > :first-child { flex: 1 1 33rem }
.charts > :last-child { flex: 1 1 21rem }

.panel {
  display: flex;
  flex-direction: column;
  gap: 0.875rem;
  min-width: 0;
  padding: 1rem 1.25rem 1.25rem;
  border: 1px solid var(--border);
  border-radius: 12px;
  background: var(--card);
}

.panel > header h2 { margin: 0; font-size: 1rem }
.panel > header p, .note { margin: 0.125rem 0 0; color: var(--muted-foreground); font-size: 0.8125rem }

/* A floor on the height keeps the page from jumping when a filter empties a tab. */
.details { min-height: 34rem; padding-top: 0.375rem }
.details tbody .link { text-align: start; text-decoration-color: transparent; white-space: normal }
.details tbody .link:hover { text-decoration-color: currentColor }

/* The look fades a button that's off, focus ring and all. */
[aria-disabled="true"]:focus-visible { opacity: 1; color: var(--input) }

/* The buttons that raise a toast are at the right, so it keeps to the left. */
.toasts { --toasts-inset: auto auto 1rem 1rem }

@media (prefers-reduced-motion: reduce) {
  * { transition: none !important }
}
