.towel {
  --weave: light-dark(#0000000a, #ffffff08);
  display: grid;
  grid-template-columns: repeat(5, minmax(0, 3.4rem));
  justify-content: space-evenly;
  max-height: 17rem;
  padding: 0.5rem;
  overflow-y: auto;
  border-radius: 0.4rem;
  background:
    repeating-linear-gradient(45deg, var(--weave) 0 1px, transparent 1px 9px),
    repeating-linear-gradient(-45deg, var(--weave) 0 1px, transparent 1px 9px),
    radial-gradient(light-dark(#dbe7e8, #2c3a3c) 45%, light-dark(#f1f3ee, #343935));
  box-shadow: inset 0 0 0 1px var(--border);
}

.small-towel { flex: none; align-content: center; width: 4.8rem; height: 4.2rem; padding: 0.2rem; overflow: hidden }
button { border-radius: 50%; padding: 0; background: none; cursor: pointer }
button:hover { background: light-dark(#fff9, #fff2) }
svg { display: block; width: 100%; height: auto }

.root, .stem { fill: none; stroke-width: 2; stroke-linecap: round }
.root { stroke: #c9b68a }
.stem { stroke: #7fb348 }
.leaf { fill: #4f9a35 }

@media (prefers-reduced-motion: no-preference) {
  .sprout { transform-origin: 20px 25px; animation: sprout 0.35s ease-out }
}

@keyframes sprout { from { scale: 0 } }
