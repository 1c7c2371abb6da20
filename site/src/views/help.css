.help { width: min(42rem, 94vw); max-width: none; }
.stack { --gap: 10px; }
.stack :global(.brush) { max-height: 130px; }
