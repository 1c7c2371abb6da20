.habits { display: grid; grid-template-columns: repeat(auto-fit, minmax(140px, 1fr)); gap: 6px; margin: 0; padding: 0; }
li { display: grid; align-content: start; margin: 0; padding: 6px 10px 8px; border: 1px solid var(--rule); border-radius: 14px; }
li svg { height: 48px; }
small { color: var(--muted-foreground); font-size: 0.76rem; line-height: 1.25; }

path { fill: none; stroke-linecap: round; stroke-linejoin: round; stroke-width: 2; }
.fox-line, .plan { stroke: var(--fox-ink); }
.plan { stroke-dasharray: 1 5; }
.dog-line { stroke: #5b4d38; }
.posts { stroke: #3f8a4c; stroke-width: 8; }
.fox-dot { fill: var(--fox-ink); }
.dog-dot { fill: #5b4d38; }

.brush { --motion: running; width: 100%; border-radius: 12px; background: #c8e3a4; }
.fan { fill: rgb(255 90 110 / 0.45); stroke: #c8231e; stroke-width: 1; }
.whirl { animation: whirl 3s linear infinite; }
.whirl circle { fill: none; stroke: white; stroke-width: 2; stroke-dasharray: 4 6; }

@keyframes whirl { to { rotate: 360deg; } }
