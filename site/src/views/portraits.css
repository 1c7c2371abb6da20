.portrait { width: var(--portrait, 48px); flex: none; }
.backdrop { fill: color-mix(in srgb, var(--ink) 18%, white); stroke: var(--ink); stroke-width: 2.5; }
.coat { fill: var(--coat); stroke: rgb(40 25 20 / 0.4); stroke-width: 0.8; }
.trim { fill: var(--trim); }
.white { fill: #fffaf0; }
.dark { fill: #2b2226; }
.tongue { fill: #ef7f8e; }
.spots, .mouth { fill: none; stroke: #2b2226; stroke-linecap: round; }
.spots { stroke-width: 3; }
