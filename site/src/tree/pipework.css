svg { display: block; width: 100%; overflow: visible }
.drops { grid-area: strip / strip / drops; position: relative; min-height: calc(6 * var(--unit)) }
.drops svg { position: absolute; height: calc(100% + 1px) }
.bends { grid-area: bends }

path { fill: none; transition: d 0.35s }
.wall { stroke: var(--pencil); stroke-width: 9 }
.halo { stroke: var(--gold); stroke-width: 21 }
.printed .wall, .traced .wall { stroke: var(--ink) }

/* Until it's printed, a pipe has only a tint of the ink that's waiting above it. */
.bore { stroke: color-mix(in srgb, var(--plate, var(--paper)) 40%, var(--paper)); stroke-width: 6.4 }
.stream { stroke: var(--plate); stroke-width: 6.4 }
.bends .flowing { stroke-dasharray: 1; animation: flow 0.45s linear }

@keyframes flow { from { stroke-dashoffset: 1 } }
