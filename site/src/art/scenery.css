.tuft { fill: none; stroke: #7fa352; stroke-width: 2; stroke-linecap: round; }
.petals { fill: none; stroke: #f5bf2a; stroke-width: 11; stroke-dasharray: 0 9.07; stroke-linecap: round; }
.building { stroke: #3b2a20; stroke-width: 1.5; stroke-linejoin: round; }
.shade { fill: #2c3a1426; stroke: none; }
.boards { stroke: #0002; stroke-width: 2; }
.opening { fill: #33221b; stroke: #f6ecd6; stroke-width: 5; }
.wire { fill: url(#mesh); stroke: #5c6660; stroke-width: 1.5; stroke-linejoin: round; }
.post { stroke: #85603a; stroke-width: 7; stroke-linecap: round; }
.gate { stroke: #b98748; stroke-width: 5; }

.sign { font: italic 700 14px var(--font-heading); text-anchor: middle; fill: #3b2a20; stroke: none; }
