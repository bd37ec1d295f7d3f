.basket { display: flex; align-items: center; gap: 0.6rem; }
svg { width: 13rem; }
p { margin: 0; min-width: 5.4rem; color: var(--faint-ink); }
strong { display: block; font-family: var(--font-heading); font-size: 1.5rem; line-height: 1.1; color: var(--ink); }
.full strong { color: var(--peace); }
.missing { fill: #fffbf199; stroke: #a8916c; stroke-width: 1.3; stroke-dasharray: 3 3; }
.wicker { fill: #c9964f; stroke: #6f4c2b; stroke-width: 1.5; }
.weave { fill: none; stroke: #a9753a; stroke-width: 6; stroke-dasharray: 9 11; stroke-linecap: round; }
.rim { fill: none; stroke: #96683c; stroke-width: 7; stroke-linecap: round; }

@media (prefers-reduced-motion: no-preference) {
  .egg { animation: drop 0.4s cubic-bezier(0.3, 1.5, 0.6, 1); }
}

@keyframes drop { from { translate: 0 -24px; opacity: 0; } }
