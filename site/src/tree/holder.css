.holder { width: calc(64 * var(--unit)); padding: 0 calc(12 * var(--unit)) }
.holder :global(.plate) { border-radius: 15%; transition: scale 0.15s }
.holder:enabled:hover :global(.plate) { scale: 1.15 }
.traced :global(.plate) { background: var(--gold); box-shadow: 0 0 0 calc(7 * var(--unit)) var(--gold) }
