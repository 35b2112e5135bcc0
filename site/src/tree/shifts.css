.shifts { display: flex; flex-wrap: wrap; gap: 0.3rem; margin-bottom: 0.6rem }

.shift {
  display: flex;
  align-items: center;
  gap: 0.25em;
  min-height: 1.6rem;
  padding: 0 0.35em;
  border: 1px solid var(--pencil);
  background: var(--paper);
  color: var(--faded);
  font-size: 0.78rem;
  white-space: nowrap;
}

.shift:hover { border-color: var(--ink); background: var(--pale-gold); color: var(--ink) }
small { display: none }

/* Where the notice hangs across the pipes, the controls keep to either side of them. They're then
   between two generations, so each names its own. */
@container (width < 36rem) {
  .shifts { justify-content: space-between; margin: 0.4rem 0.3rem 0 }
  .shift { min-height: 2rem; font-size: 0.75rem; line-height: 1.05 }
  small { display: block; font-size: 0.68rem; font-style: italic }
}
