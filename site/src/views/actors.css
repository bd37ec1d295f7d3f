/* The game moves in whole minutes, and this glides a hen from one to the next. */
.yard-hen { transition: transform 70ms linear; cursor: pointer; }
.shade { fill: #2c3a1426; pointer-events: none; }
