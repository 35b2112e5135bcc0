.page {
  display: grid;
  grid-template-columns: minmax(0, 66rem) clamp(17rem, 42vh, 23rem);
  justify-content: center;
  background: var(--paper);
  color: var(--ink);
}

main { position: relative; container-type: inline-size; padding: 0 1.5rem 3rem }
.chronicle { margin: 0; padding: 0 }

/* The grain lies over the pictures. Small print is lifted above it, to stay legible. */
main::after {
  content: "";
  position: absolute;
  inset: 0;
  background: url(/grain.svg);
  pointer-events: none;
}

.desk {
  position: sticky;
  top: 0;
  z-index: 3;
  display: flex;
  flex-direction: column;
  gap: 0.7rem;
  height: 100dvh;
  padding: 0.8rem 1rem;
  overflow-y: auto;
  border-inline: 2px solid;
  background: var(--desk);
}

/* On a phone, the desk is a bar along the bottom. */
@media (width < 56rem) and (orientation: portrait) {
  .page { display: block }
  main { padding: 0 0.5rem 2rem; overflow-x: clip }

  .desk {
    inset: auto 0 0;
    display: grid;
    grid-template-columns: 1fr 1fr;
    gap: 0.35rem 0.5rem;
    height: auto;
    padding: 0.2rem 0.5rem 0.6rem;
    border: 0;
    border-top: 2px solid;
  }
}

/* In a short window it stays at the side, with a phone's smaller parts. */
@media (height < 36rem) and (orientation: landscape) {
  .desk { gap: 0.3rem; padding: 0.2rem 0.5rem 0.4rem }
}
