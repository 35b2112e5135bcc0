.timeline {
  position: sticky;
  top: 0;
  z-index: 3;
  display: flex;
  height: 2.6rem;
  margin-bottom: 1.6rem;
  border: 2px solid;
  background: var(--paper);
}

.stop {
  position: relative;
  display: flex;
  flex: 1 1 0;
  align-items: center;
  justify-content: center;
  gap: 0 0.2em;
  min-width: 0;
  color: var(--faded);
  font-size: 0.85rem;
  font-weight: bold;
}

.stop:has(:global(.sign)) { flex-grow: 1.4 }
.stop + .stop { border-left: 1px solid var(--pencil) }
.stop.inked { background: var(--pale-gold); color: var(--ink) }
.stop:hover { background: var(--white) }

.verdict {
  position: absolute;
  top: calc(100% - 0.45rem);
  width: 1.1rem;
  border-radius: 50%;
  background: var(--deep-green);
  color: var(--white);
  font-size: 0.7rem;
  line-height: 1.1rem;
  text-align: center;
}

.verdict.failed { background: var(--red) }

@container (width < 52rem) {
  .stop { flex-direction: column; justify-content: start; font-size: 0.75rem }
}

@container (width < 36rem) {
  .stop { font-size: 0.68rem }
}
