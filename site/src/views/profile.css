.profile { display: flex; align-items: center; gap: 0.8rem; margin-bottom: 0.6rem; }
.profile svg { flex: none; width: 6.6rem; }
h2 { margin: 0; font-size: 1.6rem; }
p { margin: 0; color: var(--faint-ink); }
.needs { display: grid; grid-template-columns: 1fr 1fr 1.3fr; align-items: center; gap: 0.8rem; min-height: 3.3rem; padding: 0.3rem 0.7rem; border-radius: 8px; background: var(--paper); line-height: 1.25; }
.patches { margin-top: 0.4rem; }
.pen { display: flex; flex-wrap: wrap; align-items: center; gap: 0.2rem 0.6rem; margin-top: 0.4rem; }
.hint { margin-top: 0.4rem; font-size: 0.8rem; }
progress { width: 100%; background: var(--rule); }
progress::-webkit-progress-bar { background: var(--rule); }
progress::-webkit-progress-value { background: var(--peace); }
progress::-moz-progress-bar { background: var(--peace); }
.ruffled { font-weight: 700; color: var(--trouble); }
h3 { margin: 0.9rem 0 0.4rem; font-size: 1.05rem; }
.opinions { display: grid; gap: 0.4rem; margin: 0; padding: 0; list-style: none; }
li { display: flex; align-items: center; gap: 0.55rem; margin: 0; line-height: 1.3; }
small { display: block; font-style: italic; color: var(--faint-ink); }
.badge { margin-left: 0.4rem; }
