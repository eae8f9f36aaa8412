@import "stet/look";

@palette { color: #ffd166; gray: cool }

:root {
  --font-heading: "Iowan Old Style", "Palatino Linotype", Palatino, Georgia, "Liberation Serif", serif;
  --gold: #ffd166;
  --glass: #041521e0;
  --line: #bfe6ff26;
  --mist: #b4d0dc;
  background: #03111c;
}

/* The water's colors are declared, so that they can fade from one tank to the next. */
@property --shallows { syntax: "<color>"; inherits: false; initial-value: #0d5560; }
@property --depths { syntax: "<color>"; inherits: false; initial-value: #052536; }

.in-kelp_forest { --shallows: #0e4a40; --depths: #041f26; --daylight: 0.7; }
.in-twilight_reef { --shallows: #1d3468; --depths: #0b1232; --daylight: 0.35; }
.in-midnight_slope { --shallows: #1c1a48; --depths: #07071c; --daylight: 0.12; }
.in-abyss { --shallows: #0a1020; --depths: #010207; --daylight: 0; }

.aquarium {
  --motion: running;
  position: relative;
  isolation: isolate;
  display: grid;
  grid-template: auto 1fr auto / minmax(0, 1fr);
  min-height: 100dvh;
  overflow-x: clip;
  background: linear-gradient(var(--shallows), var(--depths) 75%);
  color: #eef8fb;
  transition: --shallows 1.5s, --depths 1.5s;
}

h2 { font-family: var(--font-heading); }

.aquarium.still { --motion: paused; }

main { display: grid; place-items: center; }
.tank { min-height: 23rem; container-type: size; }

@media (orientation: portrait) {
  .tank { container-type: inline-size; }
}

/* On a short phone, a round's ending has just the room that's left. If that's too little to read it in, the page scrolls. */
@media (orientation: portrait) and (max-width: 40rem) and (max-height: 50rem) {
  .tank:has(.lined-up) { min-height: 24.8rem; container-type: size; }
}

/* On a phone that's on its side, the sign goes beside the tank. A narrow one needs its whole width for the animals until the round is over. */
@media (min-width: 35rem) and (max-height: 35rem) {
  .aquarium:has(.lined-up) { grid-template: auto 1fr / minmax(0, 1fr) 12rem; }
  .aquarium > header { grid-column: 1 / -1; }
  .tank { min-height: clamp(15rem, 100dvh - 6rem, 23rem); }
}

@media (min-width: 48rem) and (max-height: 35rem) {
  .aquarium:has(.tank) { grid-template: auto 1fr / minmax(0, 1fr) 12rem; }
  .tank { min-height: 17rem; }
}

.arm-0 { --arm-hue: 28; }
.arm-1 { --arm-hue: 225; }
.arm-2 { --arm-hue: 345; }
.arm-3 { --arm-hue: 158; }
.arm-4 { --arm-hue: 292; }

@keyframes fade-in {
  from { opacity: 0; }
}

.pearls { display: inline-flex; gap: 0.2em; }

.pearl {
  width: 0.9em;
  height: 0.9em;
  border-radius: 50%;
  background: radial-gradient(circle at 35% 30%, #fff, #f3e3ec 40%, #a99fc4);
}

.pearl.lost { background: none; box-shadow: inset 0 0 0 1px #ffffff55; }

.aquarium dialog { border: 1px solid var(--line); border-radius: 1.1rem; background: #071d2b; }
.panel { width: min(36rem, 100vw - 1.5rem); }
.panel h2 { font-size: 1.7rem; font-weight: 500; outline: none; }

/* Forced colors drop gradients and shadows, and leave the drawings on the theme's own ground. */
@media (forced-colors: active) {
  :root { --ink: 85% 0.12; --tick: #969696; }
  .pearl { forced-color-adjust: none; border: 1px solid CanvasText; background: CanvasText; }
  .pearl.lost { box-shadow: none; }
}

@media (forced-colors: active) and (prefers-color-scheme: light) {
  :root { --ink: 42% 0.14; --tick: #8c8c8c; --gold: #a87400; }
}
