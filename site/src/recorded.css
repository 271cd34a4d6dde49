.recorded { padding-top: 0.75rem; border-top: 1px solid var(--border) }
.recorded:focus { outline: none }
h3 { margin: 0; font-size: 0.875rem }
ul { display: flex; flex-wrap: wrap; gap: 0.375rem; margin: 0.375rem 0 0; padding: 0; list-style: none }

li {
  display: flex;
  gap: 0.4rem;
  align-items: center;
  margin: 0;
  padding-inline-start: 0.5rem;
  border: 1px solid var(--border);
  border-radius: var(--radius);
}
