.colophon {
  display: grid;
  justify-items: center;
  gap: 0.7rem;
  margin-top: 2rem;
  padding: 1.3rem 3%;
  border: 6px double;
  background: var(--white);
  text-align: center;
  scroll-margin: 4rem 0 2rem;
}

.won { box-shadow: 7px 7px 0 var(--pink), -6px -6px 0 var(--blue) }
.colophon > :not(.gallery) { z-index: 1 }
h2 { font-size: clamp(1.4rem, 4.4cqw, 2.6rem); line-height: 1.1; color: var(--red) }
.won h2 { color: var(--purple) }
.ending { max-width: 36rem; font-size: 1.2rem; font-style: italic }
.errata { display: flex; flex-wrap: wrap; justify-content: center; gap: 0.5rem }

.gallery {
  display: grid;
  grid-template-columns: repeat(6, 1fr);
  gap: 0.6rem 5.5%;
  width: 100%;
  margin: 0;
  padding: 0 4%;
  list-style: none;
  font-weight: bold;
}

li, p { margin: 0 }

@media (width < 56rem) and (orientation: portrait) {
  .colophon { scroll-margin-bottom: 16rem }
}
