/* It has a layer of its own, so that the scenery under it isn't painted again on every frame. */
.lawn { position: absolute; inset: 0; width: 100%; will-change: transform; }

.post { fill: #fbf4e2; stroke: #6b5738; stroke-width: 1.5; }
.ribbon { stroke: #6b5738; stroke-width: 2; stroke-dasharray: 3 5; }
.plate { fill: #fbf4e2; stroke: #6b5738; stroke-width: 1.5; }
.gate text { fill: #43351f; font: 700 14px var(--font-heading); text-anchor: middle; dominant-baseline: central; }
.next .plate { fill: #ffd23e; }
.passed :is(.plate, text) { opacity: 0.3; }
.passed .ribbon { display: none; }
.beacon { fill: rgb(255 210 62 / 0.35); stroke: #ffd23e; stroke-width: 4; animation: beckon 0.8s ease-in-out infinite alternate; }

.halo { fill: rgb(255 255 255 / 0.35); stroke: white; stroke-width: 2; }
.fan { fill: rgb(255 255 255 / 0.22); stroke: rgb(255 255 255 / 0.8); stroke-dasharray: 3 4; transition: fill 0.2s; }
.after-fox .fan { fill: rgb(255 90 110 / 0.45); stroke: rgb(200 35 30 / 0.75); stroke-dasharray: none; }

@keyframes beckon { from { scale: 0.8; } }
