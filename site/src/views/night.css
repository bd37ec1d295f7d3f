#night { display: block; width: 100%; animation: nightfall 0.7s; }
text { text-anchor: middle; fill: #fbf0d5; }
.headline { font: italic 700 42px var(--font-heading); }
.caption { font-size: 17px; fill: #e6d3ee; }
.name { font-family: var(--font-heading); font-weight: 700; }
.grudge, .complaint { font-size: 16px; fill: #ffc0ad; }
.pole { stroke: #a67c4e; stroke-width: 16; }
.bedding { fill: #6e5526; stroke: #c9a653; stroke-width: 7; }
.no-egg { fill: none; stroke: #fbf0d5aa; stroke-dasharray: 3 3; }
.upset { fill: none; stroke: #e3aef5; stroke-width: 3; stroke-linecap: round; stroke-linejoin: round; }

/* The picture is drawn small on a phone, so its names are larger.
   A phone's width is also in lettering.stet and clock.css. */
@media (max-width: 44rem) {
  .name { font-size: 26px; translate: 0 -4px; }
  .low { translate: 0 32px; }
}

@keyframes nightfall { from { filter: brightness(0.3); } }
