.time { margin: 0; font-family: var(--font-heading); font-size: 1.2rem; white-space: nowrap; }
.time span { display: inline-block; width: 4.1em; text-align: right; color: var(--faint-ink); }
.controls { display: flex; gap: 0.4rem; }
.controls button { white-space: nowrap; }
.primary { min-width: 9rem; }
[aria-pressed="true"] { background: var(--ink); color: var(--sheet); }

/* A phone's width, which is also in lettering.stet and night.css. */
@media (max-width: 44rem) {
  .time { display: grid; justify-items: end; font-size: 0.9rem; line-height: 1.15; }
  .controls { order: 1; width: 100%; }
  .primary { flex: 1; min-width: 0; }
}
