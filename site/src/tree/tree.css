.generation {
  --margin: 26cqw;
  --unit: calc((100cqw - var(--margin)) / 760);
  position: relative;
  display: grid;
  grid-template:
    "notice sitters" auto
    "notice drops" 1fr
    "notice bends" auto
    / var(--margin) minmax(0, 1fr);
}

/* A control that gets the focus keeps as clear of the bars as its row does. */
.generation, .generation :global(button) { scroll-margin: 4.5rem 0 18vh }

@media (width < 56rem) and (orientation: portrait) {
  .generation, .generation :global(button) { scroll-margin-bottom: 38vh }
}

/* With no room for a margin, the notice hangs across the pipes where they run straight down. */
@container (width < 36rem) {
  .generation { --margin: 0px }
}
