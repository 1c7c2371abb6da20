.fox-coat { --coat: #ec5b22; --trim: #4a2617; }

.shadow { fill: #10240f; opacity: 0.16; }
.coat { fill: var(--coat); stroke: rgb(40 25 20 / 0.5); stroke-width: 0.9; }
.trim { fill: var(--trim); }
.white { fill: #fffaf0; }
.dark { fill: #2b2226; }
.ball { fill: #f3f53d; stroke: #6f7412; }
.seam { fill: none; stroke: white; stroke-width: 1.3; }

.legs, .thin, .spots, .collar { fill: none; stroke-linecap: round; }
.legs { stroke: var(--trim); stroke-width: 3.6; }
.thin { stroke: var(--trim); stroke-width: 2.4; }
.spots { stroke: #2b2226; stroke-width: 3.6; }
.collar { stroke: var(--ink); stroke-width: 3; }

/* The stage sets --motion to running while the chase is on. */
.legs { animation: gallop 0.16s ease-in-out infinite alternate var(--motion, paused); }
.other-pair { animation-direction: alternate-reverse; }
.tail { transform-origin: -12px 0; animation: wag 0.3s ease-in-out infinite alternate var(--motion, paused); }

@keyframes gallop { to { scale: 0.45 1; } }
@keyframes wag { from { rotate: -12deg; } to { rotate: 12deg; } }
