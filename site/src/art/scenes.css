.vignette { display: block; width: 100%; max-width: 10rem; margin: 0.3rem auto }
text { fill: var(--ink); font-size: 14px; font-weight: bold; text-anchor: middle }

@container (width < 36rem) {
  .vignette { float: right; clear: right; width: 7rem; margin: 0 0 0 0.4rem }
}
