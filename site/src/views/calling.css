.called { display: flex; align-items: center; gap: 4px; width: 100%; margin-top: 3px; outline: none; font-size: 0.8rem; font-weight: 600; }
.called :global(svg) { fill: #ffd23e; }
