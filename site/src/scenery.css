.scenery { position: absolute; inset: 0; z-index: -1; overflow: hidden; pointer-events: none; }
.scenery > * { position: absolute; inset: 0; width: 100%; height: 100%; }

.sunlight {
  background: repeating-conic-gradient(at 38% -45%, #0000 0deg, #d6fff41c 2.2deg, #0000 4.5deg, #d6fff40e 7deg, #0000 9deg 12deg);
  mask-image: radial-gradient(75% 90% at 42% 0, #000, #0000);
  opacity: var(--daylight, 1);
  transition: opacity 1.5s;
}

.far { fill: #2b8a8f; opacity: 0.08; }
.near { fill: #000810; opacity: 0.4; }
.snow { stroke: #cdf3ff38; stroke-linecap: round; }
.adrift { animation: settle 26s ease-in-out infinite alternate var(--motion); }

@keyframes settle {
  from { translate: -2% -6%; }
  to { translate: 2% 6%; }
}

/* On a theme's ground, the weed would be as strong as the limbs that cross it. */
@media (forced-colors: active) {
  .scenery { display: none; }
}
