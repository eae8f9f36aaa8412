.aside { display: grid; place-items: center; width: 2.2rem; height: 2.2rem; margin: 0 -0.7em 0 -0.3em; padding: 0; border-radius: 50%; color: var(--mist); pointer-events: auto; }

/* Upright, as style.css lists it. */
@media (orientation: portrait) {
  .aside { width: 1.8rem; }
}

@media (forced-colors: active) {
  .aside[aria-pressed="true"] { background: Highlight; color: HighlightText; }
}
