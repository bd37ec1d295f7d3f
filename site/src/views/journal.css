.journal { display: grid; gap: 0.15rem; margin: 0; padding: 0; list-style: none; }
li { display: flex; align-items: center; gap: 0.55rem; margin: 0; padding: 0.3rem 0.4rem; border-radius: 8px; line-height: 1.3; }
li p { margin: 0; }
small { color: var(--faint-ink); }
.squabble { background: #fbe4da; }
.when { margin-left: auto; white-space: nowrap; }
