/* --unit is one unit of layout.stet, so that the portraits line up with the pipes. */
.sitters { grid-area: sitters; position: relative; height: calc(212 * var(--unit)) }

.sitter {
  position: absolute;
  width: calc(130 * var(--unit));
  margin-left: calc(-65 * var(--unit));
  font-size: max(10px, 15 * var(--unit));
  transition: left 0.35s;
}

.frame {
  position: relative;
  display: block;
  width: 100%;
  height: calc(160 * var(--unit));
}

.picture { display: block }
.spare .picture { opacity: 0.8 }
button.frame:hover .picture { opacity: 1 }
button.frame:hover :global(.sketch) { background: var(--white) }
.frame.heir :global(.sketch) { border: 4px double var(--faded) }

.vacancy {
  display: grid;
  height: 100%;
  border: 1.5px dashed var(--pencil);
  place-content: center;
  justify-items: center;
  gap: 0.3em;
  color: var(--faded);
  font-style: italic;
  text-align: center;
}

.vacancy :global(svg) { width: 2em; height: 2em }
.seat[aria-pressed="true"] { box-shadow: 0 0 0 3px var(--paper), 0 0 0 6px var(--purple) }
.seat[aria-pressed="true"] .vacancy { background: var(--pale-gold); color: var(--ink) }
.frame.seat.aimed-at { box-shadow: 0 0 0 9px var(--green) }

.plaque, .tag {
  position: absolute;
  z-index: 1;
  left: 50%;
  translate: -50%;
  white-space: nowrap;
  text-align: center;
  border: 1.5px solid;
}

.plaque {
  top: calc(156 * var(--unit));
  min-width: 94%;
  padding: 0 0.2em;
  line-height: calc(25 * var(--unit) - 2px);
  background: var(--white);
}

.pencil .plaque { background: var(--paper); color: var(--faded); border-color: var(--pencil) }

.tag {
  top: -0.9em;
  padding: 0 0.45em;
  font-size: max(9px, 0.85em);
  background: var(--paper);
  color: var(--faded);
}

.seat .tag { left: 44% }
.spare .tag { top: auto; bottom: 8% }
.heir .tag, .spare:hover .tag { background: var(--ink); border-color: var(--ink); color: var(--white) }

.plates { display: flex; justify-content: center; margin-top: calc(20 * var(--unit)) }

.dismiss {
  position: absolute;
  top: -11px;
  right: -11px;
  display: grid;
  place-items: center;
  width: 24px;
  height: 24px;
  border: 1.5px solid;
  border-radius: 50%;
  background: var(--white);
}

.dismiss:hover { background: var(--gold) }

/* The roller passes down the row, the children appear behind it, and then the Nose bursts out. */
.roller {
  position: absolute;
  z-index: 2;
  width: 100%;
  height: calc(30 * var(--unit));
  translate: 0 -50%;
  border: 2px solid;
  border-radius: 8px;
  background: linear-gradient(var(--blue) 38%, var(--purple) 0 62%, var(--pink) 0);
  opacity: 0;
  pointer-events: none;
  animation: roll 0.53s linear;
}

.fresh .sitter:not(.role-spouse) .picture { animation: unroll 0.4s linear }
.fresh :global(.nose) { transform-origin: 86px 80px; animation: burst 0.45s 0.35s backwards }
.fresh :global(.splinters) { transform-origin: 125px 85px; animation: burst 0.35s 0.45s backwards }

@keyframes roll {
  from { top: 0; opacity: 1 }
  85% { opacity: 1 }
  to { top: 100% }
}

@keyframes unroll {
  from { clip-path: inset(0 -60% 100%) }
  to { clip-path: inset(0 -60%) }
}

@keyframes burst {
  from { scale: 0 }
  50% { scale: 1.35 0.9 }
  75% { scale: 0.92 1.06 }
}

@container (width < 44rem) {
  .roomy { display: none }
  .tag { padding: 0 0.15em }
}

@container (width < 36rem) {
  .dismiss { top: -14px; right: -16px }
}
