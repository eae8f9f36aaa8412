header {
  display: grid;
  grid-template: "title progress tools" / 1fr auto 1fr;
  align-items: center;
  gap: 0.1rem 1rem;
  min-height: 4.2rem;
  padding: 0.5rem 1.5rem;
}

h1 { grid-area: title; margin: 0; font-size: 1.6rem; font-weight: 500; white-space: nowrap; }
em { color: var(--gold); }
.tools { grid-area: tools; display: flex; justify-content: end; }
.tools button { color: inherit; }

@media (max-width: 56rem) {
  header { grid-template: "title tools" "progress progress" / 1fr auto; column-gap: 0; padding: 0.4rem 0.8rem; }
  h1 { font-size: 1.2rem; }
}
