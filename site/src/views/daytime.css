#yard { display: block; width: 100%; user-select: none; }
.paused { --motion: paused; }
