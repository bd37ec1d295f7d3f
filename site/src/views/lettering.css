.names { pointer-events: none; }
text { font-weight: 700; text-anchor: middle; fill: var(--ink); stroke: var(--sheet); stroke-width: 6; stroke-linejoin: round; paint-order: stroke; }
.name { stroke: #f4f0ccbb; stroke-width: 3.5; }
.cry { font-family: var(--font-heading); font-style: italic; }
.squawk, .rivalry-label { fill: var(--trouble); }
