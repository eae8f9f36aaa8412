.star { display: block; width: 100%; height: 100%; overflow: visible; pointer-events: none; }

.inner { stop-color: oklch(68% 0.17 var(--hue)); }
.outer { stop-color: oklch(92% 0.08 calc(var(--hue) + 35)); }

/* A dash of no length with round caps is a bead. */
.spine {
  fill: none;
  stroke: #fff9;
  stroke-width: 11;
  stroke-linecap: round;
  stroke-dasharray: 0 34;
}

.disc circle { fill: oklch(64% 0.17 var(--hue)); stroke: oklch(72% 0.16 var(--hue)); stroke-width: 12; }
.disc ellipse { fill: oklch(86% 0.1 calc(var(--hue) + 20)); }
