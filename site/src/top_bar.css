header {
  display: grid;
  grid-template: "title progress tools" / 1fr auto 1fr;
  align-items: center;
  gap: 0.1rem 1rem;
  min-height: 4.2rem;
  padding: 0.5rem 1.5rem;
}

h1 { grid-area: title; margin: 0; font-size: 1.6rem; font-weight: 500; white-space: nowrap; }
em { color: var(--gold); }
.tools { grid-area: tools; display: flex; justify-content: end; }
.tools button { color: inherit; }

.progress { grid-area: progress; display: grid; grid-template: "place score" "track track" / 1fr auto; gap: 0.3rem 1rem; min-width: min(22rem, 90vw); }
.progress p { margin: 0; font-size: 0.9rem; }
.place { grid-area: place; color: var(--mist); }
.place b { color: #fff; }
.score { grid-area: score; display: flex; align-items: center; gap: 0.4em; white-space: nowrap; }
.track { grid-area: track; display: flex; gap: 2px; }
.step { flex: 1; height: 4px; border-radius: 2px; background: #ffffff26; }
.step:nth-child(even):not(:last-child) { margin-right: 6px; }
.step.now { background: #fff; }
.step.won { background: var(--gold); }
.step.missed { background: #c4606b; }

/* Medium, as style.css lists it. The title takes two lines before the tools take a row of their own. */
@media (max-width: 56rem) {
  header {
    display: flex;
    flex-wrap: wrap;
    gap: calc(0.1rem - 0.1rem * var(--touch)) 0;
    padding: calc(0.4rem - 0.4rem * var(--touch)) 0.8rem calc(0.4rem - 0.25rem * var(--touch));
  }

  h1 { flex: 1 1 6.5rem; padding-block: 0.15rem; font-size: 1.2rem; line-height: 1; white-space: normal; text-wrap: balance; }
  .tools { margin-inline: auto calc(-0.4rem * var(--touch)); }
  .progress { order: 1; width: 100%; min-width: 0; }
}

@media (forced-colors: active) {
  .tools [aria-pressed="true"] { color: HighlightText; }
  .step { height: 6px; border: 1px solid; }
  .step.won { background: CanvasText; }
  .step.now { background: Highlight; }
  .step.missed { border-style: dashed; }
}
