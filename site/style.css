@import "stet/look";

/* The kinds of screen

   A rule with no condition is for a laptop. This sheet, school.css, placard.css and top_bar.css
   change that only for the kinds below, each under its name. An indented kind has the rules of the
   one above it too. Sizes are in rem, so a larger font counts as a smaller window.

   Kind         Window                         What changes
   sideways     35 or wider, up to 35 tall     The ending is flatter, and the buttons are smaller.
     small      under 48 wide                  The sign moves in beside the tank as the round ends.
     large      48 or wider                    The sign is always beside the tank.
   tiny         landscape, under 35 wide       The ending keeps its height, and the page scrolls.
   upright      portrait                       The animals zigzag downward, and end in two rows.
     short      up to 40 wide and 50 tall      They sit as on a die, and the ending fills the tank.
     shortest   up to 40 wide and 42 tall      It's short too, and three animals end in one row.

   Whatever its shape, a window that lacks width folds the top bar and the sign.

   medium       up to 56 wide                  The top bar takes two rows.
   narrow       up to 40 wide                  The sign's buttons go under its words.
     upright    as above                       The sign stays in view as the page scrolls.
     short      as above                       The sign is tighter.

   So these phones and tablets, with the usual font of 16 pixels, end up with these rules.

   360×640      upright, short, shortest, medium, narrow
   360×740      upright, short, medium, narrow
   390×844      upright, medium, narrow
   768×1024     upright, medium
   568×320      sideways, small, medium, narrow, short
   667×375      sideways, small, medium
   844×390      sideways, large, medium */

@palette { color: #ffd166; gray: cool }

:root {
  --font-heading: "Iowan Old Style", "Palatino Linotype", Palatino, Georgia, "Liberation Serif", serif;
  --gold: #ffd166;
  --glass: #041521e0;
  --line: #bfe6ff26;
  --mist: #b4d0dc;
  --touch: 0;
  background: #03111c;
}

/* A touch screen's buttons are 0.75rem taller. Where room is short, the top bar and the sign each use --touch to take that out of their spacing, so the tank has as much room. */
@media (pointer: coarse) {
  :root { --touch: 1; }
}

/* The water's colors are declared, so that they can fade from one tank to the next. */
@property --shallows { syntax: "<color>"; inherits: false; initial-value: #0d5560; }
@property --depths { syntax: "<color>"; inherits: false; initial-value: #052536; }

.in-kelp_forest { --shallows: #0e4a40; --depths: #041f26; --daylight: 0.7; }
.in-twilight_reef { --shallows: #1d3468; --depths: #0b1232; --daylight: 0.35; }
.in-midnight_slope { --shallows: #1c1a48; --depths: #07071c; --daylight: 0.12; }
.in-abyss { --shallows: #0a1020; --depths: #010207; --daylight: 0; }

.aquarium {
  --motion: running;
  position: relative;
  isolation: isolate;
  display: grid;
  grid-template: auto 1fr auto / minmax(0, 1fr);
  min-height: 100dvh;
  overflow-x: clip;
  background: linear-gradient(var(--shallows), var(--depths) 75%);
  color: #eef8fb;
  transition: --shallows 1.5s, --depths 1.5s;
}

h2 { font-family: var(--font-heading); }

.aquarium.still { --motion: paused; }

main { display: grid; place-items: center; }
.tank { min-height: 23rem; container-type: size; }

/* Sideways. Where the grid has a second column, the sign falls into it. */
@media (min-width: 35rem) and (max-height: 35rem) {
  .aquarium { --with-sign-beside: auto 1fr / minmax(0, 1fr) 12rem; }
  .aquarium > header { grid-column: 1 / -1; }

  /* Small. The animals need the whole width until the round is over. */
  @media (width < 48rem) {
    .aquarium:has(.lined-up) { grid-template: var(--with-sign-beside); }
    .tank { min-height: clamp(15rem, 100dvh - 6rem, 23rem); }
  }

  /* Large. */
  @media (min-width: 48rem) {
    .aquarium:has(.tank) { grid-template: var(--with-sign-beside); }
    .tank { min-height: 17rem; }
  }
}

/* Upright. The tank is as tall as its animals need. */
@media (orientation: portrait) {
  .tank { container-type: inline-size; }

  /* Short. An ending has just the room that's left, and the page scrolls if that's under 24.8rem. In school.css, so much holds a margin of 0.8rem, a chart of 9.75rem, and two rows of animals that are just over 80 pixels wide, with their tags. */
  @media (max-width: 40rem) and (max-height: 50rem) {
    .tank:has(.lined-up) { min-height: 24.8rem; container-type: size; }
  }
}

.arm-0 { --arm-hue: 28; }
.arm-1 { --arm-hue: 225; }
.arm-2 { --arm-hue: 345; }
.arm-3 { --arm-hue: 158; }
.arm-4 { --arm-hue: 292; }

@keyframes fade-in {
  from { opacity: 0; }
}

.pearls { display: inline-flex; gap: 0.2em; }

.pearl {
  width: 0.9em;
  height: 0.9em;
  border-radius: 50%;
  background: radial-gradient(circle at 35% 30%, #fff, #f3e3ec 40%, #a99fc4);
}

.pearl.lost { background: none; box-shadow: inset 0 0 0 1px #ffffff55; }

/* :where keeps this weak, so that a dialog's own class overrides it. */
:where(.aquarium) dialog { border: 1px solid var(--line); border-radius: 1.1rem; background: #071d2b; }
.panel { width: min(36rem, 100vw - 1.5rem); }
.panel h2 { font-size: 1.7rem; font-weight: 500; outline: none; }

/* Forced colors drop gradients and shadows, and leave the drawings on the theme's own ground. */
@media (forced-colors: active) {
  :root { --ink: 85% 0.12; --tick: #969696; }
  .pearl { forced-color-adjust: none; border: 1px solid CanvasText; background: CanvasText; }
  .pearl.lost { box-shadow: none; }
}

@media (forced-colors: active) and (prefers-color-scheme: light) {
  :root { --ink: 42% 0.14; --tick: #8c8c8c; --gold: #a87400; }
}
