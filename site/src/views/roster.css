.roster { border: 0; background: none; --row-background: var(--sheet); }
.roster :global(td), .roster :global(th) { padding: 0.3rem 0.4rem; background: var(--sheet); white-space: normal; }
.who { display: flex; align-items: center; gap: 0.5rem; font-weight: 700; text-decoration: underline var(--rule) 2px; text-underline-offset: 3px; }
p { margin-top: 0.7rem; font-size: 0.8rem; text-align: center; }
