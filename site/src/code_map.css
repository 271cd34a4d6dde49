.map-caption { margin: 0 0 0.5rem; font-weight: 600 }
.scroller { overflow-x: auto; padding: 4px }
.map { position: relative; min-width: 50rem; height: 30rem }
svg { width: 100%; height: 100% }
path { fill: none; stroke: var(--input); stroke-opacity: 0.55; vector-effect: non-scaling-stroke }
.has-source path { stroke-opacity: 0.2 }
.has-source path.lit { stroke: var(--warning-mark); stroke-opacity: 1; stroke-width: 2 }

.module {
  position: absolute;
  display: flex;
  align-items: center;
  justify-content: space-between;
  height: 1.75rem;
  min-height: 0;
  padding: 0 0.625rem;
  border: 1px solid var(--input);
  border-radius: 6px;
  background: var(--card);
  font-family: ui-monospace, monospace;
  font-size: 0.8125rem;
  translate: 0 -50%;
}

.module:hover { border-color: var(--ring); box-shadow: 0 0 0 1px var(--ring) }
.module small { color: inherit; font-size: 0.6875rem; opacity: 0.75 }
.has-source .module:not(.affected) { border-color: var(--border); color: var(--muted-foreground) }
.module.affected { border-color: var(--warning-mark); background: var(--warning-soft) }
.module.touched { background: #f6bb42; color: #3a2600; font-weight: 700 }
