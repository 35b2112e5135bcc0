.lever {
  position: sticky;
  bottom: 0;
  display: grid;
  grid-template-columns: 36% 1fr;
  gap: 0.5rem;
  align-items: center;
  flex: none;
  padding: 0.3rem 0.4rem 0 0;
  border: 2px solid;
  background: var(--white);
  box-shadow: 4px 4px 0 var(--ink);
}

.lever.ready, .lever:enabled:hover { background: var(--pale-gold) }
.lever:enabled:active { translate: 2px 2px; box-shadow: 2px 2px 0 var(--ink) }
.lever:disabled { background: var(--paper); color: var(--faded); box-shadow: none }
strong { display: block; font-size: 1.4rem; line-height: 1.1 }
small { display: block; font-size: 0.8rem; font-style: italic; color: inherit }

svg { display: block; width: 100%; stroke: var(--ink); stroke-width: 2; stroke-linejoin: round }
.shaft { fill: var(--paper) }
.knob { fill: var(--red) }
.brass { fill: var(--gold) }
.bed { fill: var(--green) }
.teeth { fill: none; stroke-width: 7; stroke-dasharray: 6 4.6 }

.arm, .wheel { transform-origin: 60px 68px }
.arm { rotate: -35deg; transition: rotate 0.35s cubic-bezier(0.5, -0.4, 0.4, 1.5) }
.lever:enabled:hover .arm { rotate: -25deg }
.lever.running:enabled .arm { rotate: 55deg }
.running .wheel { animation: turn 1.6s linear infinite }

@keyframes turn { to { rotate: 360deg } }

@media (width < 56rem) and (orientation: portrait), (height < 36rem) {
  .lever { grid-template-columns: 2.8rem 1fr; gap: 0.2rem; padding-right: 0; box-shadow: 2px 2px 0 }
  strong { font-size: 1.05rem }
  small { font-size: 0.62rem }
}
