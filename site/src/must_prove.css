.must-prove { display: grid; gap: 0.25rem; justify-items: start }
.must-prove label { font-weight: 600 }
.must-prove small { color: var(--muted-foreground); font-size: 0.8125rem }

/* A long title wraps, so that its button stays whole on a phone. */
.marked button { max-width: 100%; height: auto; text-align: start; white-space: normal }

.blocked, .shortfall { display: block; margin: 0 }
.blocked p, .blocked li { margin: 0 }
.blocked ul { margin: 0.25rem 0 0 }
