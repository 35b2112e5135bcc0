.roadwork {
  position: absolute;
  top: 0;
  right: 0;
  width: calc(100% - var(--margin));
  height: calc(100% + 1px);
  pointer-events: none;
}

polyline { fill: none; stroke-linejoin: round }
.halo { stroke: var(--gold); stroke-width: 24 }
.curb { stroke: var(--ink); stroke-width: 15 }
.paving { stroke: var(--plate, var(--paper)); stroke-width: 12 }
.center-line { stroke: var(--ink); stroke-width: 2; stroke-dasharray: 8 7 }
.ink-unknown:not(.traced) :is(.curb, .center-line) { stroke: var(--pencil) }
