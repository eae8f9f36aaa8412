.close-look {
  width: 100%;
  max-width: none;
  height: 100%;
  max-height: none;
  margin: 0;
  padding: 0;
  border: 0;
  border-radius: 0;
  background: linear-gradient(var(--shallows), var(--depths) 75%);
  overscroll-behavior: contain;
}

/* The animals face each other, with their controls outside. A pick is in a corner, away from the limbs. */
.bench {
  --row: 2.25rem;
  --gap: 0.3rem;
  --column: 5.25rem;
  display: grid;
  grid-template: "first-controls first second second-controls" 1fr "hint hint back back" auto / var(--column) 1fr 1fr var(--column);
  gap: var(--gap);
  min-height: 100%;
  padding: var(--gap);
  font-size: 0.82rem;
  touch-action: manipulation;
  user-select: none;
  -webkit-tap-highlight-color: transparent;
}

/* Any tap that isn't on a button goes to the bench, where tapping.stet looks for the nearest limb. */
.side, .hint { pointer-events: none; }
button { pointer-events: auto; }

.side { display: contents; }
.first .specimen { grid-area: first; }
.second .specimen { grid-area: second; }
.first .controls { grid-area: first-controls; }
.second .controls { grid-area: second-controls; }

.specimen { contain: size; }

/* A diagram's rings are wider than its limbs. */
.straight { overflow: clip; }

/* The rows are fixed, so that no control moves under a finger as the animal changes. */
.controls { display: grid; grid-template: var(--row) calc(var(--row) + 0.6rem) / 100%; align-content: start; gap: var(--gap); }
.choices { display: grid; grid-template-columns: 1fr 1fr; gap: var(--gap); }
.number { display: flex; align-items: center; justify-content: center; gap: 0.8em; }
h2 { margin: 0; font-size: 2em; }
.role { align-self: center; margin: 0; padding: 0.3em 0; border: 1px solid var(--line); border-radius: 1rem; background: var(--glass); text-align: center; }
.role.stranger { border-color: var(--gold); background: var(--gold); color: #2a1d00; }

button { min-width: 0; height: auto; min-height: var(--row); padding: 0 0.4em; font-size: inherit; line-height: 1.2; white-space: normal; text-wrap: balance; }
button:not(.primary) { border-color: var(--line); background: var(--glass); }
.choices [aria-pressed="true"] { background: var(--mist); color: #03111c; }
.hint { grid-area: hint; align-self: center; margin: 0; color: var(--mist); line-height: 1.2; }
.back { grid-area: back; justify-self: end; padding-inline: 0.8em; }

@media (min-width: 44rem) and (min-height: 44rem) {
  .bench { --row: 2.6rem; --gap: 0.75rem; --column: 6.5rem; font-size: 0.95rem; }
}

@media (orientation: portrait) {
  .bench { grid-template: "first first-controls" 1fr "first hint" 3rem "second second-controls" 1fr "second back" 3rem / 1fr var(--column); }
  .hint { text-align: center; }
}

@media (forced-colors: active) {
  .close-look { background: Canvas; }
  .choices [aria-pressed="true"] { background: Highlight; color: HighlightText; }
}
