.notice {
  grid-area: notice;
  z-index: 1;
  padding: 0 1.2rem 1rem 0;
  font-size: 0.92rem;
  line-height: 1.25;
}

p { margin: 0; line-height: inherit }

h2 {
  display: flex;
  align-items: baseline;
  justify-content: space-between;
  margin-bottom: 0.3rem;
  border-top: 2px solid;
  font-size: 1.6rem;
}

h2 small { font-size: 0.9rem; font-weight: normal; color: var(--faded) }
h3 { margin: 0.4rem 0 0.15rem; font-size: 1.15rem; line-height: 1.1 }

.crisis {
  padding: 0 0.6rem 0.6rem;
  border: 2px solid;
  background: var(--white);
  box-shadow: 4px 4px 0 var(--gold);
  rotate: -0.8deg;
}

.need {
  display: flex;
  align-items: center;
  gap: 0.4em;
  padding: 0.3rem 0;
  border-bottom: 1px solid;
  font-weight: bold;
  font-variant: small-caps;
}

.story { font-style: italic }

.crisis + .news { margin-top: 0.7rem }
.alarming { color: var(--red) }

.stamp {
  display: block;
  width: fit-content;
  margin: -1.1rem 0 0.35rem auto;
  padding: 0.05em 0.5em;
  rotate: -5deg;
  border: 4px double;
  background: var(--white);
  color: var(--deep-green);
  font-size: 1.05rem;
  letter-spacing: 0.08em;
  text-transform: uppercase;
}

.stamp.failed { color: var(--red); rotate: 4deg }
.fresh .stamp { animation: stamp 0.2s 0.6s ease-in backwards }

@keyframes stamp { from { scale: 3; opacity: 0 } }

@container (width < 36rem) {
  .notice { grid-area: drops; padding: 0; font-size: 0.85rem }
  .crisis, .news { margin: 0.6rem 0.3rem 0.2rem }
  .news { padding: 0.2rem 0.5rem; border: 1px solid var(--pencil); background: rgb(246 237 217 / 0.88) }
  .crisis { background: rgb(255 250 238 / 0.92) }
  .need { float: right; border: 0 }
  h3 { font-size: 1rem }
  h3 + .story { clear: both }
  .crisis:has(:global(.vignette)) { display: flow-root }
  .stamp { float: right; margin: -0.8rem 0 0 0.4rem; font-size: 0.8rem }

  h2 { position: absolute; top: -1.15rem; gap: 0.25rem; border: 0; font-size: 0.9rem }
  h2 small { display: none }
}
