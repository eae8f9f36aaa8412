.summary { display: flex; align-items: center; max-width: 100vw; gap: 0.5rem 4vw; padding: 0 0.75rem 1.5rem; animation: fade-in 0.9s; }
.trophy { --hue: 62; flex-shrink: 4; width: min(42vw, 76dvh); aspect-ratio: 1; }

section {
  width: min(27rem, 100vw - 1.5rem);
  padding: 1.6rem;
  border: 1px solid var(--line);
  border-radius: 1.1rem;
  background: var(--glass);
}

.rank { margin: 0; color: var(--gold); font-size: 0.8rem; letter-spacing: 0.12em; text-transform: uppercase; }
h2 { margin: 0.3rem 0; font-size: 2.6rem; font-weight: 500; outline: none; }
.tally { margin: 0; color: var(--mist); }
ol { margin: 1.1rem 0; padding: 0; }
li { display: flex; flex-wrap: wrap; align-items: center; justify-content: end; gap: 0.2rem 1.2rem; margin: 0; padding: 0.55rem 0; border-top: 1px solid var(--line); }
b { flex: 1; font-weight: 400; }

@media (orientation: portrait) {
  .summary { flex-direction: column; }
  .trophy { width: min(80vw, 32dvh); }
}
