/* The plot is inset by half of the slider's thumb, so that the marker stands over the thumb. */
.payoff { --inset: 0.5rem; display: grid; padding: 0.75rem 0.5rem 0 2rem }
.plot { position: relative; height: 6rem; margin-inline: var(--inset) }
svg { display: block; width: 100%; height: 100%; overflow: visible }
path, polyline { fill: none; vector-effect: non-scaling-stroke }
.grid { stroke: var(--border) }
polygon { fill: var(--success-mark); opacity: 0.13 }
polyline { stroke: var(--success-mark); stroke-width: 2 }

small { color: var(--muted-foreground); font-size: 0.6875rem; white-space: nowrap }
.plot small { position: absolute; right: calc(100% + 0.5rem); translate: 0 50% }
.ticks { display: flex; justify-content: space-between; margin-inline: var(--inset) }
.ticks small { display: flex; justify-content: center; width: 0 }

.marker { position: absolute; bottom: 0; width: 2px; margin-left: -1px; background: var(--ring) }

.marker::before {
  content: "";
  position: absolute;
  inset: -5px -4px auto;
  height: 10px;
  border-radius: 50%;
  background: var(--ring);
  box-shadow: 0 0 0 2px var(--card);
}

input { width: 100%; margin: 0 }
