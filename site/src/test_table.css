.tests { max-height: 75dvh }

/* The padding is for the focus ring, which the cell would cut off. */
.results { display: flex; gap: 0.25rem; justify-content: end; padding-inline-end: 0.25rem }

/* If it's short of room the table scrolls sideways, so that the histories stay readable. */
@media (width > 48rem) {
  .tests :global(table) { min-width: 55.25rem }
}

/* On a phone each row is a card, and its history takes the whole width. */
@media (width <= 48rem) {
  .tests :global(td:has(.lifeline)) { display: block; padding-inline: 0 }
  .tests :global(td:has(.lifeline))::before { content: none }
}
