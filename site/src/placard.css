/* The sign has four shapes: one row, narrow, short, and beside the tank. style.css lists the kinds of screen. */
.sign-place { display: grid; grid-template-columns: 100%; container: sign-place / inline-size; pointer-events: none; }

footer {
  display: flex;
  align-items: center;
  gap: 0.6rem 1.25rem;
  width: min(62rem, 100% - 1.5rem);
  min-height: 6.4rem;
  margin: 0.5rem auto 0.9rem;
  padding: 0.7rem 1.4rem;
  border: 1px solid var(--line);
  border-radius: 1.1rem;
  background: var(--glass);
  pointer-events: auto;
}

[role="status"] { flex: 1; }
h2 { margin: 0; font-size: 1.6rem; font-weight: 500; }
p { margin: 0.15rem 0 0; color: var(--mist); font-size: 0.92rem; line-height: 1.35; }
.corner { display: grid; flex: none; align-items: center; gap: 0.3rem; width: 8rem; margin-left: auto; }
.worth { display: flex; align-items: center; justify-content: center; gap: 0.5em; color: var(--mist); }
.lamp, .look { flex: none; border-color: var(--line); background: #ffffff10; }

/* Narrow or sideways. "Look closer" shares a row, and wraps before it would make the sign taller. */
@media (max-width: 40rem), (min-width: 35rem) and (max-height: 35rem) {
  .corner { grid-auto-flow: column; }
  button { padding: 0 0.5em; }
  button, .worth { font-size: 0.82rem; }
  .look { line-height: 1.1; white-space: normal; }
}

/* Narrow. */
@media (max-width: 40rem) {
  footer {
    flex-wrap: wrap;
    gap: calc(0.6rem - 0.25rem * var(--touch)) 0.4rem;
    margin-bottom: 0.5rem;
    padding: calc(0.7rem - 0.25rem * var(--touch)) 0.9rem;
  }

  [role="status"] { flex-basis: 100%; }
  h2 { font-size: 1.25rem; }
  p { font-size: 0.82rem; }
  .corner { flex: 1; grid-template-columns: auto auto; justify-content: space-between; }
  .primary { width: 7rem; }

  /* Upright. On its side, a phone has no room for a whole animal above a sign that stays put. */
  @media (orientation: portrait) {
    .sign-place { position: sticky; bottom: 0; }
  }

  /* Short. */
  @media (max-height: 50rem) {
    footer {
      row-gap: calc(0.3rem - 0.15rem * var(--touch));
      margin-bottom: calc(0.5rem - 0.35rem * var(--touch));
      padding-block: calc(0.4rem - 0.15rem * var(--touch)) calc(0.4rem - 0.1rem * var(--touch));
    }

    h2 { font-size: 1.1rem; }
  }
}

/* Sideways. style.css decides when the sign goes beside the tank. Only there is its place this thin. */
@media (min-width: 35rem) and (max-height: 35rem) {
  @container sign-place (width < 20rem) {
    footer { flex-flow: column; align-items: stretch; width: auto; margin: 0 0.5rem 0.5rem 0; padding: 0.6rem 0.7rem; }
    h2 { font-size: 1.1rem; }
    p { font-size: 0.82rem; }
    .corner { flex: none; width: auto; margin-left: 0; min-height: 2.5rem; }
    .primary { width: auto; }
  }
}
