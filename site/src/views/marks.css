.aim { fill: rgb(255 255 255 / 0.5); stroke: var(--ink); stroke-width: 2.5; stroke-linecap: round; }

.guessed-aim circle { fill: rgb(255 255 255 / 0.6); stroke: var(--ink); stroke-width: 2.5; stroke-dasharray: 5 3.8; }
.guessed-aim path { stroke: var(--ink); stroke-width: 5; stroke-linecap: round; }
.guessed-aim text { fill: var(--ink); stroke: white; stroke-width: 5; stroke-linejoin: round; paint-order: stroke; font: italic 700 22px var(--font-heading); text-anchor: middle; }

.stars circle { fill: none; stroke: var(--ink); stroke-width: 2.5; }
.stars path { fill: #ffd23e; stroke: #43351f; stroke-width: 1.2; stroke-linejoin: round; }
