.follower, .clash { pointer-events: none; }
.follower { transition: transform 70ms linear; }
.bubble { fill: var(--sheet); stroke: #3b2a20aa; stroke-width: 1.2; }
.gaze { stroke: #fffbf1; stroke-width: 2.5; stroke-dasharray: 0 8; stroke-linecap: round; }
.dust { fill: #f1e6cbcc; transform-box: fill-box; transform-origin: center; }
.feather { fill: var(--body); stroke: var(--ink); translate: 0 -50px; }

@media (prefers-reduced-motion: no-preference) {
  .dust { animation: billow 0.25s infinite alternate; }
  .dust:nth-child(even) { animation-direction: alternate-reverse; }
  .feather { animation: scatter 0.6s infinite ease-out; }
}

@keyframes billow { to { scale: 1.35; } }
@keyframes scatter { from { translate: 0 0; } to { translate: 0 -70px; opacity: 0.2; } }
