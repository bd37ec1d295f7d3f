.shed { display: flex; gap: 0.4rem; }
.shed button { display: grid; gap: 0; justify-items: center; width: 5.1rem; height: auto; padding: 0.2rem 0 0.35rem; line-height: 1.25; background: var(--sheet); }
.shed button:disabled { background: none; border-color: var(--rule); box-shadow: none; opacity: 0.7; }
.shed svg { width: 3.6rem; height: 2.4rem; }
.shed small { font-weight: 400; color: var(--faint-ink); }
.shed .has-spare { font-weight: 700; color: var(--peace); }

.reach { fill: #bb3a2610; stroke: #bb3a2666; stroke-width: 2; stroke-dasharray: 3 8; stroke-linecap: round; pointer-events: none; }
.rivalry { stroke: var(--trouble); stroke-width: 3.5; stroke-dasharray: 9 8; stroke-linecap: round; }

/* A finger drags these, and scrolls anywhere else. Chromium ignores touch-action if they're inline. */
.grabbable { display: block; cursor: grab; touch-action: pinch-zoom; }
.handle, .margin { fill: #fff; stroke: #fff; stroke-width: 26; stroke-linejoin: round; opacity: 0; }
.handle { outline: none; pointer-events: none; }
.handle.pointed-at { opacity: 0.16; }
.handle.chosen { opacity: 0.28; }
.handle:focus-visible { opacity: 0.45; }

.fixture-buttons { position: absolute; left: clamp(5.5rem, var(--x), 100% - 5.5rem); display: flex; gap: 0.25rem; translate: -50% 0; white-space: nowrap; }
.fixture-buttons.over { translate: -50% -100%; }
