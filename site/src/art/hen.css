.figure { stroke: #3b2a20; stroke-width: 1.3; stroke-linejoin: round; stroke-linecap: round; }
.body { fill: var(--body); }
.wing { fill: var(--wing); }
.neck { fill: var(--neck); }
.tail { fill: var(--tail); }
.comb { fill: #dc3f34; }
.beak { fill: #f2b63c; }
.crown { fill: #ffcf24; }
.eye { fill: #20150f; stroke: #fff4dc; stroke-width: 1; }
.lid { fill: none; stroke: var(--lid, #20150f); stroke-width: 1.8; }
.leg { fill: none; stroke: #c98a1e; stroke-width: 2.6; transform-origin: 0 -14px; }
.marks { fill: none; stroke: #0003; }
.bars { stroke: #f1eee6; stroke-width: 2.6; stroke-dasharray: 2 4.5; }
.patch { fill: #f7a9a0; stroke: #a8352a; stroke-width: 1.1; }
.trunk { transform-origin: 0 -16px; }
.head { transform-origin: 12px -35px; }
.arm { transform-origin: 9px -30px; }
.disc { fill: color-mix(in srgb, var(--egg) 55%, white); stroke: color-mix(in srgb, var(--egg) 70%, #3b2a20); stroke-width: 2; }
.portrait { width: 2rem; height: 2rem; flex: none; }

.shell { fill: var(--egg); stroke: #3b2a20; stroke-width: 1.2; }
.speckles { stroke: #4a2a16aa; stroke-width: 2.2; stroke-linecap: round; }
.shine { fill: none; stroke: #fff9; stroke-width: 2.4; stroke-linecap: round; }

.pose-walking .leg { animation: stride 0.18s infinite alternate var(--motion, running); }
.pose-walking .far { animation-direction: alternate-reverse; }
.pose-walking .head { animation: bob 0.18s infinite alternate var(--motion, running); }
.pose-pecking .trunk { animation: stoop 1.1s infinite; }
.pose-pecking .head { animation: peck 1.1s infinite; }
.pose-wallowing .leg, .pose-asleep .leg { display: none; }
.pose-wallowing .trunk { translate: 0 11px; animation: wallow 0.35s infinite alternate; }
.pose-wallowing .arm, .pose-fighting .arm { animation: flap 0.14s infinite alternate; }
.pose-preening .head { animation: preen 0.8s infinite alternate; }
.pose-fighting .trunk { rotate: -14deg; }
.pose-fighting { animation: leap 0.2s infinite alternate; }
.pose-glaring .head { translate: 4px -1px; rotate: 10deg; }
.pose-asleep .trunk { translate: 0 9px; }
.pose-asleep .head { translate: -2px 5px; rotate: 8deg; }

@keyframes stride { from { rotate: -26deg; } to { rotate: 26deg; } }
@keyframes bob { to { translate: 3px 1px; } }
@keyframes stoop { 20%, 70% { rotate: 30deg; } }
@keyframes peck { 25%, 55% { rotate: 52deg; } 40%, 70% { rotate: 28deg; } }
@keyframes wallow { from { rotate: -7deg; } to { rotate: 7deg; } }
@keyframes flap { to { rotate: 48deg; } }
@keyframes preen { to { rotate: 38deg; translate: -7px 2px; } }
@keyframes leap { to { translate: 5px -13px; } }

@media (prefers-reduced-motion: reduce) {
  .figure, .figure * { animation: none !important; }
}
