.chronicler {
  display: grid;
  grid-template: minmax(0, 1fr) / 27% 1fr;
  align-items: end;
  gap: 0.6rem;
  flex: 1 0 6.5rem;
  min-height: 0;
}

svg { width: 100%; overflow: visible; transform-origin: bottom }
.proclaiming svg { animation: declaim 0.33s ease-in-out infinite alternate }

.speech {
  max-height: 100%;
  padding: 0.55rem 0.7rem;
  overflow-y: auto;
  border: 2px solid;
  border-radius: 14px 14px 14px 0;
  background: var(--white);
  font-size: clamp(0.85rem, 2vh, 1.1rem);
  line-height: 1.22;
}

@keyframes declaim { to { rotate: -5deg; scale: 1 1.05 } }

@media (width < 56rem) and (orientation: portrait), (height < 36rem) {
  .chronicler {
    grid-area: 2 / 1 / 3 / -1;
    grid-template-columns: 2.6rem 1fr;
    flex-basis: 2rem;
    height: 3.6rem;
  }

  .speech { padding: 0.2rem 0.5rem; font-size: 0.8rem }
}
