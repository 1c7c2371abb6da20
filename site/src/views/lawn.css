/* It has a layer of its own, so that the scenery under it isn't painted again on every frame. */
.lawn { position: absolute; inset: 0; width: 100%; will-change: transform; }

.post { fill: #fbf4e2; stroke: #6b5738; stroke-width: 1.5; }
.ribbon { stroke: #6b5738; stroke-width: 2; stroke-dasharray: 3 5; }
.plate { fill: #fbf4e2; stroke: #6b5738; stroke-width: 1.5; }
.gate text { fill: #43351f; font: 700 14px var(--font-heading); text-anchor: middle; dominant-baseline: central; }
.next .plate { fill: #ffd23e; }
.passed :is(.plate, text) { opacity: 0.3; }
.passed .ribbon { display: none; }
.beacon { fill: rgb(255 210 62 / 0.35); stroke: #ffd23e; stroke-width: 4; animation: beckon 0.8s ease-in-out infinite alternate; }

.fox-trail { --ink: white; }
.trail, .tether { fill: none; stroke: var(--ink); stroke-linecap: round; stroke-linejoin: round; }
.trail { stroke-width: 4; opacity: 0.4; }
.tether { stroke-width: 2.5; stroke-dasharray: 0 7; }

.callout text { fill: var(--ink); stroke: white; stroke-width: 6; stroke-linejoin: round; paint-order: stroke; font: italic 700 22px var(--font-heading); text-anchor: middle; animation: pop 0.25s ease-out; }

.compass path { fill: #ffd23e; stroke: #6b5738; stroke-linejoin: round; }
.compass circle { fill: rgb(255 255 255 / 0.35); stroke: white; stroke-width: 2; }
.fan { fill: rgb(255 255 255 / 0.45); stroke: rgb(50 60 70 / 0.45); stroke-dasharray: 3 4; transition: fill 0.2s, scale 0.12s; }
.fan.double-take { scale: 0; }
.after-fox .fan { fill: rgb(255 90 110 / 0.45); stroke: rgb(200 35 30 / 0.75); stroke-dasharray: none; }

@keyframes beckon { from { scale: 0.8; } }
@keyframes pop { from { scale: 0.3; opacity: 0; } }
