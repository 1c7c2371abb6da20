.study { container-type: inline-size; }
.sheet :global(.zoomable-frame) { overflow: hidden; border-radius: 16px; box-shadow: 0 3px 14px rgb(70 50 10 / 0.22); }
.sheet :global(.zoomable-frame:focus-visible) { outline-offset: 2px; }
.sheet .board { width: 100cqw; border-radius: 0; box-shadow: none; }

/* The zoom buttons go under the drawing, where they cover none of it. */
.sheet :global(.zoomable-buttons) { position: static; float: right; margin: 8px 0 4px 10px; }
.tools { display: flex; flex-wrap: wrap; align-items: center; gap: 6px 10px; margin-top: 10px; }
.legend { clear: both; margin-top: 6px; color: var(--muted-foreground); font-size: 0.8rem; }

@container (max-width: 420px) {
  .tools { clear: both; }
}
