.generation {
  --margin: 26cqw;
  --unit: calc((100cqw - var(--margin)) / 760);
  display: grid;
  grid-template:
    "notice sitters" auto
    "notice drops" 1fr
    "notice bends" auto
    / var(--margin) minmax(0, 1fr);
  scroll-margin: 4.5rem 0 18vh;
}
