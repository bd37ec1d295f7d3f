/* A tall chart shrinks to the height that its panel has at 1280 by 800. */
#chart { display: block; width: 100%; max-height: 41rem; }
.ring { fill: #f3e4f7; }
.arrow { fill: none; stroke: #8d7a64; stroke-width: 1.5; stroke-linecap: round; stroke-linejoin: round; transition: opacity 0.15s; }
.arrow-circular { stroke: var(--circle); stroke-width: 2; }
.arrow-distant { stroke-width: 1; opacity: 0.22; }
.arrow.lit { stroke-width: 2; opacity: 1; }
.arrow.dimmed { opacity: 0.06; }
text { font-size: 14px; font-weight: 700; dominant-baseline: middle; fill: var(--ink); stroke: var(--sheet); stroke-width: 4; stroke-linejoin: round; paint-order: stroke; }
.node { cursor: pointer; }
.on-left { text-anchor: end; }
.legend { margin: 0 0 0.7rem; font-size: 0.8rem; text-align: center; color: var(--faint-ink); }
.remarks { display: grid; gap: 0.35rem; margin: 0; padding: 0; list-style: none; }
.remarks li { margin: 0; padding: 0.45rem 0.7rem; border-radius: 8px; background: var(--paper); }
.remarks .circle { background: #f3e4f7; color: #5d2370; }
