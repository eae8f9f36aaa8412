.tanks { display: grid; gap: 0.4rem; }

.tanks button {
  display: flex;
  flex-wrap: wrap;
  align-items: baseline;
  justify-content: space-between;
  gap: 0 1rem;
  padding: 0.75rem 1rem;
  border: 1px solid var(--line);
  border-radius: 0.7rem;
  background: linear-gradient(100deg, var(--shallows), var(--depths));
}

.tanks button:hover { border-color: var(--gold); }
b { font: 500 1.2rem var(--font-heading); }
small { color: var(--mist); }
