/* The padding is for focus rings, which the scrolling would cut off. */
.build-scroller { display: grid; flex: 1; contain: inline-size; margin: -4px; padding: 4px; overflow-x: auto; scrollbar-width: thin }

/* Kestrel's own builds always fit, and any more keep a width that can be read. */
.build-scroller { --build-width: 0px }
.may-scroll { --build-width: 1.5rem }
.may-scroll > :global(*) { min-width: min-content }
.may-scroll :global([data-cut]) { visibility: hidden }
