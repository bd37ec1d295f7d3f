.drawing { stroke: #3b2a20; stroke-width: 1.3; stroke-linejoin: round; stroke-linecap: round; }
.shade { fill: #2c3a1426; stroke: none; }
.shade, .screen-shade { pointer-events: none; }
.grains { stroke: #b9821c; stroke-width: 2.5; }
.screen-shade { stroke: #2c3a1430; stroke-width: 9; }
.cloth { fill: #3d8079; stroke-width: 0.8; }
.cloth.pale { fill: #f6ecd6; }
.pole { stroke: #6f4c2b; stroke-width: 5; }
.miniature-dish { transform: scale(0.52) translateY(-2px); }
.miniature-bath { transform: scale(0.38); }
.miniature-perch { transform: scale(0.38) translateY(18px); }
.miniature-screen { transform: scale(0.21, 0.36) translateY(32px); }
