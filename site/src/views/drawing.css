svg { display: block; width: 100%; }
.pursuit { transition: opacity 0.2s; }
.curve { animation: draw 2.5s ease-in-out; }

@keyframes draw { from { stroke-dasharray: 0 1; } to { stroke-dasharray: 1 1; } }
