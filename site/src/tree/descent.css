.descent {
  display: flex;
  flex-wrap: wrap;
  align-items: center;
  justify-content: space-between;
  gap: 0.2rem 0.5rem;
  margin: 0.4rem 0 0.6rem;
  padding: 0.3rem 0.5rem;
  border: 1.5px dashed;
  background: var(--desk);
}

.descent :global(button[aria-haspopup]) { width: auto; margin: 0; font-size: inherit }
.forebear { display: inline-flex; align-items: center; gap: 0.4em; white-space: nowrap }
.forebear :global(.plate) { width: 1.5em }

@container (width < 36rem) {
  .descent { margin: 0.4rem 0.3rem 0.2rem }
}
