/* The chart waits for the animals to straighten and make room. */
.comparison {
  position: absolute;
  inset: var(--chart-top) 0 0;
  display: flex;
  gap: 1.2cqw;
  max-width: max(62rem, 75cqw);
  margin-inline: auto;
  padding: 0.5rem;
  border: 1px solid var(--line);
  border-radius: 1.1rem;
  background: var(--glass);
  animation: fade-in 0.8s 2s both;
}

.sides { display: grid; grid-template-rows: 1fr 1fr; place-items: center; color: var(--mist); }
.sides span { writing-mode: vertical-rl; rotate: 180deg; font-size: min(0.72rem, 2.3cqh); letter-spacing: 0.1em; text-transform: uppercase; }
.sides span:last-child { color: var(--gold); }

.pair {
  display: flex;
  flex: 1 1 0;
  flex-direction: column;
  gap: 0.3rem;
  margin: 0;
  padding: 0.2rem 0;
  border-radius: 0.7rem;
  color: oklch(80% 0.12 var(--arm-hue));
  font-size: clamp(0.68rem, 1.2cqw, 0.85rem);
  text-align: center;
  white-space: nowrap;
}

.changed { background: #ffd16612; box-shadow: inset 0 0 0 1px #ffd16640; }

svg { flex: 1; width: 100%; height: 0; overflow: visible; }
path { fill: none; stroke-linecap: round; vector-effect: non-scaling-stroke; }
.limbs { stroke: currentColor; stroke-width: 3; }
.threads { stroke: currentColor; stroke-width: 1; stroke-dasharray: 2 4; opacity: 0.6; }
.twig { stroke: #ffe9a8; stroke-width: 5; filter: drop-shadow(0 0 22px var(--gold)); }
.missing-twig { stroke: var(--gold); stroke-width: 2.5; stroke-dasharray: 0 6; }

@media (prefers-reduced-motion: reduce) {
  .comparison { animation: none; }
}

@media (forced-colors: active) {
  .changed { outline: 1px solid; }
  .limbs { stroke: oklch(var(--ink) var(--arm-hue)); }
  .twig { stroke: var(--gold); filter: none; }
}
