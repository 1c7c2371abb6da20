/* Its background fades the curves, so that the runners stand out. It has a layer of its own, so that
   the curves aren't painted again on every frame. With `will-change: transform`, a zoom would stretch that. */
.snapshot { position: absolute; inset: 0; width: 100%; background: color-mix(in srgb, var(--paper) 62%, transparent); will-change: opacity; }
.exit { fill: rgb(255 210 62 / 0.4); stroke: #e6b412; stroke-width: 2; }
.dimmed { opacity: 0.5; }
.to-target, .nose { fill: none; stroke: var(--ink); stroke-width: 2; stroke-linecap: round; }
.to-target { stroke-dasharray: 5 6; }
.nose { stroke-width: 7; opacity: 0.35; }

.replay { flex: none; width: 6rem; }
input { flex: 1; width: auto; min-width: 11rem; }
