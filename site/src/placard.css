footer {
  display: flex;
  align-items: center;
  gap: 0.6rem 1.25rem;
  width: min(62rem, 100% - 1.5rem);
  min-height: 6.4rem;
  margin: 0.5rem auto 0.9rem;
  padding: 0.7rem 1.4rem;
  border: 1px solid var(--line);
  border-radius: 1.1rem;
  background: var(--glass);
}

[role="status"] { flex: 1; }
h2 { margin: 0; font-size: 1.6rem; font-weight: 500; }
p { margin: 0.15rem 0 0; color: var(--mist); font-size: 0.92rem; line-height: 1.35; }
.corner { display: grid; flex: none; align-items: center; gap: 0.3rem; width: 8rem; margin-left: auto; }
.worth { display: flex; align-items: center; justify-content: center; gap: 0.5em; color: var(--mist); }
.lamp, .look { flex: none; border-color: var(--line); background: #ffffff10; }

/* Where room is short, "Look closer" shares a row, and wraps before it would make the sign taller. */
@media (max-width: 40rem), (max-height: 35rem) {
  .corner { grid-auto-flow: column; }
  button { padding: 0 0.5em; }
  button, .worth { font-size: 0.82rem; }
  .look { line-height: 1.1; white-space: normal; }
}

@media (max-width: 40rem) {
  footer { flex-wrap: wrap; column-gap: 0.4rem; margin-bottom: 0.5rem; padding: 0.7rem 0.9rem; }
  [role="status"] { flex-basis: 100%; }
  h2 { font-size: 1.25rem; }
  p { font-size: 0.82rem; }
  .corner { flex: 1; grid-template-columns: auto auto; justify-content: space-between; }
  .primary { width: 7rem; }
}

/* On its side, a small phone has no room for a whole animal above a sign that stays put. */
@media (max-width: 40rem) and (orientation: portrait) {
  footer { position: sticky; bottom: 0.5rem; }
}

@media (max-width: 40rem) and (max-height: 50rem) {
  footer { row-gap: 0.3rem; padding-block: 0.4rem; }
  h2 { font-size: 1.1rem; }
}

/* A touch screen's buttons are 0.75rem taller. That comes out of the padding, so the tank has as much room. */
@media (max-width: 40rem) and (pointer: coarse) {
  footer { row-gap: 0.35rem; padding-block: 0.45rem; }
}

@media (max-width: 40rem) and (max-height: 50rem) and (pointer: coarse) {
  footer { bottom: 0.15rem; row-gap: 0.15rem; margin-bottom: 0.15rem; padding-block: 0.25rem 0.3rem; }
}

/* style.css puts the sign beside the tank in these two cases. */
@media (min-width: 35rem) and (max-height: 35rem) {
  .over { flex-flow: column; align-items: stretch; width: auto; margin: 0 0.5rem 0.5rem 0; padding: 0.6rem 0.7rem; }
  .over h2 { font-size: 1.1rem; }
  .over p { font-size: 0.82rem; }
  .over .primary { width: auto; }
  .over .corner { flex: none; width: auto; margin-left: 0; min-height: 2.5rem; }
}

@media (min-width: 48rem) and (max-height: 35rem) {
  footer { flex-direction: column; align-items: stretch; width: auto; margin: 0 0.5rem 0.5rem 0; padding: 0.6rem 0.7rem; }
  h2 { font-size: 1.1rem; }
  p { font-size: 0.82rem; }
  .corner { width: auto; margin-left: 0; min-height: 2.5rem; }
}
