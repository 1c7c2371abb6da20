nav { display: flex; gap: 2px; margin-left: auto; }
nav button { flex-direction: column; gap: 1px; height: auto; padding: 4px 10px; font-size: 0.8rem; }
nav [aria-pressed="true"] { background: var(--paper); box-shadow: 0 0 0 1px var(--rule); }
span { display: inline-flex; }

.ribbon { color: #c4b799; }
.ribbon-escape.won { color: #c8431a; }
.ribbon-spiral.won { color: #2468c0; }
.ribbon-insight.won { color: #b98300; }
.won :global(svg) { fill: color-mix(in srgb, currentColor 45%, white); }

.prizes { margin: 8px 0 0; padding: 0 8px; }
.prizes li { display: flex; align-items: center; gap: 8px; margin: 0 0 4px; line-height: 1.25; }
.prizes .ribbon :global(svg) { width: 32px; height: 32px; }
.prizes small { display: block; color: var(--muted-foreground); font-size: 0.76rem; }
.ghost.onward { min-height: 0; margin: 0; }

@media (max-width: 1019px) {
  nav button { flex: 1; justify-content: end; min-width: 0; padding: 3px 2px; font-size: 0.7rem; line-height: 1.1; white-space: normal; }
}
