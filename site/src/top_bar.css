.top-bar {
  position: sticky;
  top: 0;
  z-index: 5;
  display: flex;
  flex-wrap: wrap;
  gap: 0.375rem 0.75rem;
  align-items: center;
  min-height: var(--top-bar-height);
  padding: 0.5rem var(--gutter);
  background: #101729;
  color: var(--foreground);
}

h1 { margin: 0; font-size: 1rem; white-space: nowrap }
.mission-name { margin: 0; color: var(--muted-foreground) }
.chips { display: flex; gap: 0.375rem }
.chips:empty { display: none }
.chips button { border-radius: 1rem }
.build-picker { display: flex; gap: 0.25rem; margin-inline-start: auto }

@media (max-width: 1100px) {
  .mission-name { display: none }
}

@media (max-width: 560px) {
  .top-bar > :global(svg), .build-picker button { display: none }
  .chips { order: 1; width: 100% }
  h1 { font-size: 0.875rem }
}
