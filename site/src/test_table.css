.tests { max-height: 75dvh }

/* On a narrow screen the table scrolls sideways, so that the histories stay readable. */
.tests :global(table) { min-width: 46rem }
