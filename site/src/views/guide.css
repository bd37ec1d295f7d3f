.guide { display: flex; flex-wrap: wrap; align-items: center; gap: 0.4rem 1rem; min-height: 5rem; padding: 0.45rem 0.9rem; border: 1px solid var(--rule); border-radius: 12px; background: var(--sheet); line-height: 1.35; }
[role="status"] { flex: 1 1 18rem; }
strong { font-family: var(--font-heading); font-size: 1.12rem; }
p { margin: 0; color: var(--faint-ink); }
button { height: auto; padding: 0.35rem 0.9rem 0.35rem 0.5rem; }
