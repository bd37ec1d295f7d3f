#yard { display: block; width: 100%; user-select: none; touch-action: none; }
.paused { --motion: paused; }

.sun { fill: #ffd95a; stroke: #fff2b899; stroke-width: 14; paint-order: stroke; }
.gloom { fill: #1f1b45; pointer-events: none; }
