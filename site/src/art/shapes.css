.fill { translate: var(--slip, 1.2px 0.9px) }

.outline {
  fill: none;
  stroke: var(--ink);
  stroke-width: 1.7;
  stroke-linecap: round;
  stroke-linejoin: round;
}

.paint-skin { fill: var(--skin) }
.paint-hair { fill: var(--hair) }
.paint-cloth { fill: var(--cloth, var(--green)) }
.paint-gold { fill: var(--gold) }
.paint-orange { fill: var(--orange) }
.paint-white { fill: var(--white) }
.paint-dark { fill: #37304a }
.paint-blush { fill: var(--orange); opacity: 0.35 }
.paint-dot { fill: var(--ink); translate: none }
