/* The title is overprinted too, in pink on blue. */
h1 {
  position: relative;
  margin: 1rem 0 0.6rem;
  color: color-mix(in srgb, var(--blue) 85%, white);
  font-size: 6.7cqw;
  font-weight: 900;
  letter-spacing: -0.02em;
  line-height: 1.1;
  text-align: center;
  text-transform: uppercase;
}

h1::after {
  content: "The Nose Shall Continue" / "";
  position: absolute;
  inset: 0;
  translate: 0.035em 0.03em;
  color: var(--pink);
  mix-blend-mode: multiply;
}

.rules {
  position: relative;
  z-index: 1;
  display: grid;
  grid-template-columns: repeat(auto-fit, minmax(14rem, 1fr));
  gap: 0.5rem 1.2rem;
  margin: 0 0 0.4rem;
  padding: 0.7rem 0;
  border-top: 4px double;
  font-size: 0.92rem;
  line-height: 1.25;
}

.cousin-rules { margin: -1rem 0 1.6rem; border-top: 0; border-bottom: 4px double }
li { display: flex; align-items: center; gap: 0.6rem; margin: 0 }

.emblem {
  display: flex;
  flex: none;
  justify-content: center;
  gap: 3px;
  width: 3.6rem;
  font-size: 1.44rem;
}

/* They stand in two rows, so that all eight are in sight at any width. */
.chronicles {
  position: relative;
  z-index: 1;
  display: grid;
  grid-template-columns: repeat(4, minmax(0, 1fr));
  gap: 0 4px;
  margin: 0;
  overflow: visible;
  border: 0;
  box-shadow: none;
}

.chronicles :global([role="tab"]) {
  position: relative;
  justify-content: center;
  margin: 0;
  min-height: 0;
  padding: 0.2rem 0.3rem;
  border: 2px solid var(--ink);
  border-bottom: 0;
  border-radius: 8px 8px 0 0;
  background: var(--desk);
  color: var(--ink);
  box-shadow: none;
  line-height: 1.2;
  white-space: normal;
}

.chronicles :global([role="tab"][aria-selected="true"]) { background: var(--ink); color: var(--white) }

.seal {
  flex: none;
  width: 1.2rem;
  border-radius: 50%;
  background: var(--deep-green);
  color: var(--white);
  font-size: 0.75rem;
  line-height: 1.2rem;
}

.seal.flawless { background: var(--gold); color: var(--ink) }

@container (width < 44rem) {
  .chronicles { column-gap: 2px }
  .chronicles :global([role="tab"]) { min-height: 2.75rem; padding: 0 3px; font-size: 0.8rem }
  .seal { position: absolute; top: -0.3rem; right: -0.2rem }
}
