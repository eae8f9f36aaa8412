.examples { display: grid; grid-template-columns: repeat(auto-fit, minmax(4.2rem, 1fr)); gap: 0.8rem; }
figure { margin: 0; color: var(--mist); font-size: 0.8rem; line-height: 1.3; text-align: center; }
b { display: block; color: #fff; font-size: 0.95rem; }
svg { display: block; width: min(100%, 7rem); margin: 0 auto 0.4rem; }
path { fill: none; stroke: #ff9f85; stroke-width: 3.5; stroke-linecap: round; stroke-linejoin: round; }
.twig { stroke: #ffe9a8; stroke-width: 5; }
.keys { color: var(--mist); font-size: 0.85rem; }

@media (forced-colors: active) {
  path { stroke: CanvasText; }
  .twig { stroke: var(--gold); }
}
