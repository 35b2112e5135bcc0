.tools { display: flex; gap: 0.35rem }

.tool {
  display: flex;
  flex: auto;
  align-items: center;
  justify-content: center;
  gap: 0.25em;
  padding: 0.3rem 0.2rem;
  border: 1.5px solid;
  background: var(--paper);
  font-size: 0.85rem;
  white-space: nowrap;
}

.tool:enabled:hover { background: var(--pale-gold) }
.tool:disabled { opacity: 0.45 }

@media (width < 56rem) and (orientation: portrait) {
  .tool { flex-direction: column; gap: 0; min-width: 2rem; font-size: 0.75rem }
}
