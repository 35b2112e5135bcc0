.generation {
  --margin: 26cqw;
  --verge: 0;
  --strip: 0;
  --unit: calc((100cqw - var(--margin)) / (760 + 2 * var(--verge)));
  position: relative;
  display: grid;
  grid-template:
    "notice . sitters ." auto
    "notice . strip ." calc(var(--strip) * var(--unit))
    "notice . drops ." 1fr
    "notice . bends ." auto
    / var(--margin) calc(var(--verge) * var(--unit)) minmax(0, 1fr) calc(var(--verge) * var(--unit));
}

/* The cousins' roads have room of their own, so that they cross nothing but pipes. */
.with-roads { --verge: 24; --strip: 46 }

/* A control that gets the focus keeps as clear of the bars as its row does. */
.generation, .generation :global(button) { scroll-margin: 4.5rem 0 18vh }

@media (width < 56rem) and (orientation: portrait) {
  .generation, .generation :global(button) { scroll-margin-bottom: 38vh }
}

/* With no room for a margin, the notice hangs across the pipes where they run straight down. */
@container (width < 36rem) {
  .generation { --margin: 0px }
}
