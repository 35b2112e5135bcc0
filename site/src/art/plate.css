.plate { display: block; width: 100% }
rect { fill: var(--plate); stroke: var(--ink); stroke-width: 2 }
.mark { fill: var(--white) }
.ink-unknown rect { fill: var(--paper); stroke: var(--pencil); stroke-width: 1.5 }
.query { fill: none; stroke: var(--pencil); stroke-width: 2; stroke-linecap: round }
