#yard { display: block; width: 100%; user-select: none; touch-action: manipulation; }
.dragging { cursor: grabbing; }
.paused { --motion: paused; }

.sun { fill: #ffd95a; stroke: #fff2b899; stroke-width: 14; paint-order: stroke; }
.gloom { fill: #1f1b45; pointer-events: none; }

.outlook { fill: #1f1b45; opacity: 0.25; }
.spotlight { fill: #fff6; stroke: #fff; stroke-width: 3; }
