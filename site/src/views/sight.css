/* It isn't stretched to the height of the cards beside it, so that all of it can be scrolled into view. */
section { align-self: start; }

/* Nobody can scroll during a chase, so the park and the bar above it always fit in the window. */
html:has(.running) { overflow: hidden; touch-action: none; }
section :global(.board) { max-width: calc(var(--tallest-park) * var(--shape, 3 / 2)); margin-inline: auto; }

/* style.css's narrow layout is long enough to have a scroll bar, and the park mustn't jump when that goes. */
@media (max-width: 1019px) {
  html:has(.running) { scrollbar-gutter: stable; }
}
