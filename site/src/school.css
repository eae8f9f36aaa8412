/* The rules for a laptop come first, and then those for the kinds of screen that style.css lists. */

/* The animals zigzag across a box of a fixed shape. Each --size is the largest share of the box's width at which their circles don't overlap. */
.school {
  position: relative;
  width: min(96cqw, 208cqh);
  aspect-ratio: 2.1;
  container-type: size;
  scroll-margin-block: 0.25rem;
  animation: fade-in 0.9s;
}

.of-3 { --size: 34.8cqw; }
.of-4 { --size: 29.5cqw; }
.of-5 { --size: 27.2cqw; }

.animal {
  --along: calc(var(--place) / (var(--count) - 1));
  position: absolute;
  left: calc((100cqw - var(--size)) * var(--along));
  top: calc((100cqh - var(--size)) * var(--zigzag));
  width: var(--size);
  aspect-ratio: 1;
  pointer-events: none;
}

.pick {
  display: block;
  width: 100%;
  height: 100%;
  padding: 1.5%;
  border-radius: 50%;
  opacity: 1;
  background: radial-gradient(closest-side, oklch(70% 0.13 var(--hue) / 0.17), transparent);
  cursor: pointer;
  pointer-events: auto;
  transition: box-shadow 0.25s, opacity 0.4s;
  animation: drift calc(9s + var(--place) * 1.3s) calc(var(--place) * -3s) ease-in-out infinite alternate var(--motion);
}

.pick[aria-disabled="true"] { cursor: default; }

@media (hover: hover) {
  .pick:not([aria-disabled="true"]):hover { box-shadow: inset 0 0 0 1px #ffffff40, inset 0 0 50px #ffffff14; }
}

.tag {
  position: absolute;
  left: 50%;
  top: calc((1 - var(--zigzag)) * 100%);
  translate: -50% calc(var(--zigzag) * -100%);
  display: flex;
  align-items: center;
  gap: 0.5em;
  height: 1.9rem;
  margin: 0;
  padding: 0 0.75em;
  border: 1px solid var(--line);
  border-radius: 1rem;
  background: var(--glass);
  font-size: 0.85rem;
  white-space: nowrap;
}

.set-aside .pick { opacity: 0.25; }

.stranger .tag { border-color: var(--gold); background: var(--gold); color: #2a1d00; }

/* Between small animals, a tag with a word in it would cover their limbs. */
@container (max-width: 48rem) {
  .school:not(.lined-up) .tag span { display: none; }
}

/* When the round is over, the animals rise into a row, and leave room for the chart. */
.lined-up { --size: min(46cqh, 92cqw / var(--count)); --chart-top: calc(46cqh + 2.4rem); --rise-time: 1.3s; --rise-delay: 1.1s; }
.lined-up .animal { left: calc(50cqw + (var(--place) - var(--count) / 2 + 0.04) * var(--size) * 1.08); top: 0; }
.lined-up .tag { left: 50%; top: 99%; translate: -50% 0; }

@media (prefers-reduced-motion: no-preference) {
  .lined-up :is(.animal, .tag) { transition: var(--rise-time) var(--rise-delay) ease-in-out; transition-property: left, top, width, translate; }
}

@keyframes drift {
  from { translate: -1.5% 1.5%; }
  50% { translate: 1.5% 0.5%; }
  to { translate: -0.5% -2%; }
}

/* Sideways. */
@media (min-width: 35rem) and (max-height: 35rem) {
  .lined-up { --size: min(46cqh, 100cqh - 11rem, 92cqw / var(--count)); --chart-top: calc(var(--size) + 2.1rem); min-height: min(98cqh, 19rem); }
  .lined-up .animal { left: calc(100cqw * (var(--place) + 0.5) / var(--count) - var(--size) / 2); }

  @container (max-width: 34rem) {
    .lined-up .animal:not(.stranger) .tag span { display: none; }
  }

  /* Small. The sign moves in beside the tank as the round ends, so the animals make way at once. */
  @media (width < 48rem) {
    .lined-up { --rise-time: 0.3s; --rise-delay: 0s; }
  }
}

/* Tiny. A large font brings a sideways phone here. The tags have to fit in a row, and a chart with no height would spill over the sign. */
@media (orientation: landscape) and (width < 35rem) {
  .lined-up { --chart-top: calc(var(--size) + 2.4rem); min-height: 19rem; }
  .lined-up .tag { font-size: min(0.85rem, 14cqw / var(--count)); }
}

/* Upright. */
@media (orientation: portrait) {
  .school {
    /* 16.5rem is left for the top bar, the sign and the margins around this box. */
    --free-height: calc(100dvh - 16.5rem);

    /* The box's height for each unit of its width, which is about the shape that a tall phone leaves free. The three sizes below were worked out for it, so they change with it. */
    --tallness: 1.68;
    width: min(98cqw, max(20rem, var(--free-height) / var(--tallness)));
    margin-top: 0.8rem;
    aspect-ratio: 1 / var(--tallness);
  }

  .of-3 { --size: 63cqw; }
  .of-4 { --size: 56.8cqw; }
  .of-5 { --size: 54cqw; }

  .animal {
    left: calc((100cqw - var(--size)) * var(--zigzag));
    top: calc((100cqh - var(--size)) * var(--along));
  }

  /* A tag sits in the notch between two circles, where it can't cover a limb. */
  .tag { top: 0; left: calc(var(--zigzag) * 100%); translate: calc(var(--zigzag) * -100%) -50%; height: 1.4rem; font-size: 0.72rem; }
  .of-3 .tag { top: 6%; }
  .school:not(.lined-up) .tag span { display: none; }

  /* They line up in reading order, in at most two rows, and the chart has the rest of the box. */
  .lined-up {
    --columns: 2;
    --rows: 2;
    --tag-room: 1.8rem;
    --size: min(92cqw / var(--columns), (100cqh - max(9.75rem, 38cqh)) / var(--rows) - var(--tag-room));
    --chart-top: calc((var(--size) + var(--tag-room)) * var(--rows));
  }

  .of-5.lined-up { --columns: 3; }

  .lined-up .animal {
    --row: clamp(0, var(--place) + 1 - var(--columns), 1);
    --middle-place: calc((var(--columns) - 1 + var(--row) * var(--count)) / 2);
    left: calc(50cqw + (var(--place) - var(--middle-place)) * 100cqw / var(--columns) - var(--size) / 2);
    top: calc((var(--size) + var(--tag-room)) * var(--row));
  }

  .lined-up .tag { top: calc(100% + 2px); font-size: min(0.72rem, 4.2cqw); }

  /* Short. There's no room for the zigzag above the sign, so four or five animals sit as on a die. */
  @media (max-width: 40rem) and (max-height: 50rem) {
    .school { align-self: start; width: min(98cqw, 22rem); }

    /* 108cqw and 24.2rem are each a tenth more than the width above. So the box is never quite a square, and has room for tags between two rows. */
    .school:not(.lined-up) { height: max(min(108cqw, 24.2rem), var(--free-height)); aspect-ratio: auto; }
    .of-3:not(.lined-up) { --size: calc(35cqw + 16cqh); }
    .of-4:not(.lined-up) { --size: 49cqw; }
    .of-5:not(.lined-up) { --size: min(49cqw, 20.6cqw + 20.6cqh); }

    .school:not(.lined-up, .of-3) .animal {
      left: calc((100cqw - var(--size)) * var(--across));
      top: calc((100cqh - var(--size)) * var(--down));
    }

    .school:not(.lined-up, .of-3) .tag { left: calc(var(--across) * 100%); translate: calc(var(--across) * -100%) -50%; }
    .animal { --across: 0; --down: 0; }
    .animal:nth-child(2), .animal:last-child { --across: 1; }
    .animal:nth-child(n + 3) { --down: 1; }
    .of-5 .animal:nth-child(3) { --across: 0.5; --down: 0.5; }
    .of-5:not(.lined-up) .animal:nth-child(3) .tag { left: 0; top: 42%; translate: -100% -50%; }

    /* The ending fills the tank, which style.css fits between the top bar and the sign. */
    .lined-up { height: calc(100cqh - 0.8rem); aspect-ratio: auto; }
  }

  /* Shortest. Three animals are larger in one row than in two. */
  @media (max-width: 40rem) and (max-height: 42rem) {
    .of-3.lined-up { --columns: 3; --rows: 1; }
  }
}
