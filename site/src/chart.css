figure {
  --curve: var(--primary-text);
  --band: color-mix(in srgb, var(--curve) 18%, transparent);
  --dot: light-dark(#b85a12, #f0a05a);
  margin: 0;
  padding: 1.8rem 0.5rem 0 2.6rem;
}

.plot { display: block; width: 100%; height: 17rem; overflow: visible }
text { fill: var(--muted-foreground); font-size: 0.8rem; text-anchor: middle }
.rate { text-anchor: end }
.grid { stroke: var(--border) }
.half { stroke: var(--input) }
.band { fill: var(--band) }
polyline { fill: none; vector-effect: non-scaling-stroke }
.curve { stroke: var(--curve); stroke-width: 3 }
.kin-curve { stroke: var(--muted-foreground); stroke-width: 1.5; stroke-dasharray: 5 4 }
.today { stroke: var(--foreground) }
.today-label { fill: var(--foreground); font-weight: 600 }
.today-dot { fill: var(--foreground) }
.own { fill: var(--dot); stroke: var(--card); stroke-width: 2 }
.kin { fill: var(--card); stroke: var(--muted-foreground); stroke-width: 1.3 }

figcaption { display: flex; flex-wrap: wrap; gap: 0.3rem 1.1rem; margin: 2.4rem 0 0 -2.4rem; font-size: 0.82rem }
span { display: inline-flex; align-items: center; gap: 0.4rem }
span::before { content: ""; width: 1.1rem }
.key-curve::before { border-top: 3px solid var(--curve) }
.key-band::before { height: 0.7rem; background: var(--band) }
.key-kin-curve::before { border-top: 2px dashed var(--muted-foreground) }
.key-own::before, .key-kin::before { width: 0.65rem; height: 0.65rem; border-radius: 50% }
.key-own::before { background: var(--dot) }
.key-kin::before { border: 1.3px solid var(--muted-foreground) }
