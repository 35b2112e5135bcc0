.portrait { display: block; width: 100%; overflow: visible; pointer-events: none }
.mirrored { transform: translateX(130px) scaleX(-1) }
.canvas { fill: var(--white) }
.wash { fill: var(--plate); opacity: 0.62; translate: var(--slip) }
.wash.ink-blank { fill: none }

.sketch {
  display: block;
  width: 100%;
  aspect-ratio: 130 / 160;
  border: 1.5px dashed var(--pencil);
  fill: none;
  stroke: var(--pencil);
  stroke-width: 1.3;
}

.guides { stroke-dasharray: 1 6; stroke-linecap: round; stroke-width: 2 }

.slip-0 { --slip: 1.5px 1px }
.slip-1 { --slip: -1.3px 1.3px }
.slip-2 { --slip: 1.2px -1.2px }
.slip-3 { --slip: -1.5px -0.8px }

.cloth-0 { --cloth: var(--green) }
.cloth-1 { --cloth: #dd5a38 }
.cloth-2 { --cloth: #9aa83a }

.skin-pale { --skin: #fff0dc }
.skin-freckled { --skin: #fbd7ac }
.skin-tan { --skin: #e2a868 }
.skin-brown { --skin: #b4774a }

.hair-black { --hair: #554b60 }
.hair-gold { --hair: #fbd850 }
.hair-ginger { --hair: #f07c2c }
.hair-white { --hair: #f1f0ea }

.nose { isolation: isolate; --slip: 0 0 }
.nose-blue { fill: color-mix(in srgb, var(--blue) 62%, white); translate: -2px -4px }
.nose-pink { fill: var(--pink); translate: 2px 3px; mix-blend-mode: multiply }
.shine { fill: none; stroke: var(--white); stroke-width: 2.6; stroke-linecap: round; opacity: 0.8 }

.sign { display: inline-block; width: 2.5em; flex: none; vertical-align: middle }
.strike { fill: none; stroke: var(--ink); stroke-width: 8; stroke-linecap: round }

.initial { stroke: var(--ink); stroke-width: 5 }
.initial path { fill: none; stroke-width: 14 }
.elder { fill: var(--ink) }
.elder path { stroke: var(--white) }
.younger { fill: var(--gold) }
