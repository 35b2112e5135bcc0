.suitors { display: grid; grid-template-columns: 1fr 1fr; gap: 1.1rem }
.bench { display: grid; grid-template-columns: 1fr 1fr; gap: 0.4rem 0.5rem; align-content: start }
h2 { grid-column: 1 / -1; border-bottom: 1px solid; font-size: 1rem; white-space: nowrap }
h2 small { font-size: 0.85rem; font-weight: normal; font-style: italic }

.suitor { position: relative; font-size: 0.85rem; text-align: center }
.likeness { display: block; transition: rotate 0.15s }
.suitor:hover .likeness { rotate: -3deg }
.married :global(.portrait) { opacity: 0.35 }
.married .dowry { opacity: 0.7 }

.dowry {
  position: relative;
  display: grid;
  grid-template-columns: 1fr 1fr;
  gap: 10%;
  margin: -8% 7% 0;
}

.wed {
  position: absolute;
  top: 22%;
  left: 50%;
  width: 2.6em;
  translate: -50%;
  rotate: -8deg;
  border-radius: 50%;
  background: var(--ink);
  color: var(--white);
  font-weight: bold;
  line-height: 2.6;
}

.carried {
  position: fixed;
  z-index: 5;
  width: 5.5rem;
  translate: -50% -50%;
  rotate: -6deg;
  filter: drop-shadow(4px 5px 0 rgb(41 34 59 / 0.35));
  pointer-events: none;
}

@media (width < 56rem) and (orientation: portrait), (height < 36rem) {
  .suitors { grid-column: 1 / -1; gap: 0.5rem }
  .bench { grid-template-columns: repeat(6, minmax(0, 1fr)); gap: 2px }
  h2, h2 small { border: 0; font-size: 0.75rem }
  .suitor { font-size: min(2.2vw, 0.85rem) }
  .dowry { gap: 0; margin-inline: 0 }
}

@media (height < 36rem) and (orientation: landscape) {
  .suitors { grid-template-columns: 1fr; gap: 0 }
  .suitor { font-size: 0.65rem }
}
