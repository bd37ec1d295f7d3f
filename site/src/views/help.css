.help { width: min(54rem, 100vw - 1.5rem); max-width: none; background: var(--sheet); color: var(--ink); }
h2 { font-size: 1.6rem; font-style: italic; outline: none; }
h3 { margin: 0.9rem 0 0.2rem; font-size: 1.1rem; }
p { margin: 0 0 0.5rem; }
.topics { display: grid; grid-template-columns: repeat(auto-fit, minmax(min(19rem, 100%), 1fr)); gap: 0 2rem; margin: 0; }
.item { display: flex; align-items: start; gap: 0.7rem; }
.item svg { flex: none; width: 3.2rem; }
