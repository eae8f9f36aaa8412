.star { display: block; width: 100%; height: 100%; overflow: visible; pointer-events: none; }

.inner { stop-color: oklch(68% 0.17 var(--hue)); }
.outer { stop-color: oklch(92% 0.08 calc(var(--hue) + 35)); }

/* A dash of no length with round caps is a bead. */
.spine {
  fill: none;
  stroke: #fff9;
  stroke-width: 11;
  stroke-linecap: round;
  stroke-dasharray: 0 34;
}

.disc circle { fill: oklch(64% 0.17 var(--hue)); stroke: oklch(72% 0.16 var(--hue)); stroke-width: 12; }
.disc ellipse { fill: oklch(86% 0.1 calc(var(--hue) + 20)); }

/* Once the round is over, matching arms take the same color in every animal. */
.paired .arm { --hue: var(--arm-hue); }
.paired .outer { stop-color: oklch(84% 0.1 var(--hue)); }
.paired .spine { opacity: 0; }
.inner, .outer, .spine { transition: stop-color 1.6s, opacity 1.6s; }

.ring, .twig, .missing-twig { fill: none; stroke-linecap: round; stroke-linejoin: round; animation: fade-in 0.8s; }
.ring { stroke: var(--line); stroke-width: 6; }
.twig { stroke: #ffe9a8; stroke-width: 40; filter: drop-shadow(0 0 30px var(--gold)); }
.curled { stroke: var(--gold); stroke-width: 26; }
.missing-twig { stroke: var(--gold); stroke-width: 20; stroke-dasharray: 0 38; }
.halo { fill: #ffd1662b; stroke: #ffd16688; stroke-width: 7; animation: fade-in 0.8s; }

.arm { transition: opacity 0.7s; }
.shaded { opacity: 0.16; }

/* The outline covers the beads. On a shaded arm, both the tick and the shade still show. */
.ticked { fill: #969696; stroke: #969696; stroke-width: 6; stroke-linejoin: round; }
.shaded + .ticked { opacity: 0.75; }

/* The beads become a solid line, which thickens the finest tips. */
@media (forced-colors: active) {
  .inner, .outer, .paired .outer { stop-color: oklch(var(--ink) var(--hue)); }
  .spine { stroke: oklch(var(--ink) var(--hue)); stroke-width: 16; stroke-dasharray: none; }
  .paired .spine { opacity: 1; }
  .twig { stroke: var(--gold); filter: none; }
  .curled { stroke-width: 36; }
  .disc circle { fill: oklch(var(--ink) var(--hue)); stroke: oklch(var(--ink) var(--hue)); }
  .disc ellipse { fill: oklch(60% 0.13 var(--hue)); }
  .ring { stroke: CanvasText; opacity: 0.15; }
  .halo { fill: none; stroke: var(--gold); }
  .ticked { fill: var(--tick); stroke: var(--tick); stroke-width: 12; }
}
