@import "stet/look";

@palette { color: #c8431a; gray: warm }

:root {
  --font-heading: "Iowan Old Style", "Palatino Linotype", Palatino, Georgia, serif;
  --radius: 12px;
  --background: light-dark(#f8f1e0, #1d1915);
  --paper: #fffcf3;
  --rule: #e2d6ba;
}

/* Each breed has a coat, and an ink for its collar, its card and its curve. */
.greyhound { --ink: #2468c0; --coat: #7487a5; --trim: #4a5973; }
.dalmatian { --ink: #33303c; --coat: #ffffff; --trim: #e9e6e4; }
.poodle { --ink: #c9347f; --coat: #fbd3e2; --trim: #e9a2bf; }
.corgi { --ink: #a36f00; --coat: #ecb653; --trim: #c98a2e; }

/* The park is as large as it can be while it still fits in the window's height. */
.page { max-width: max(1020px, (100dvh - var(--bars, 120px)) * 1.5 + 380px); margin: 0 auto; padding: 0 20px 16px; }

/* The drawing is a little smaller than that, to leave room for the tools under it. */
.page:has(.study) { --bars: 184px; }
.page:focus, h2:focus { outline: none; }
.page > header { display: flex; align-items: center; gap: 6px; min-height: 60px; }
h1, h2, h3, p { margin: 0; }
h1, h2, h3 { font-family: var(--font-heading); }
h1 { font-size: 1.7rem; white-space: nowrap; }

main { display: grid; grid-template-columns: minmax(0, 1fr) 320px; gap: 20px; }

.bar { display: flex; align-items: center; gap: 18px; height: 40px; white-space: nowrap; }
.bar h2 { margin-right: auto; font-size: 1.2rem; }
.bar b { font-variant-numeric: tabular-nums; }

.onward { width: 100%; min-height: 2.75rem; margin: 6px 0; font-size: 1rem; }

.board { position: relative; overflow: hidden; border-radius: 16px; box-shadow: 0 3px 14px rgb(70 50 10 / 0.22); }

/* Nobody can scroll during a chase, so the park and the bar above it always fit in the window. */
html:has(.page.running) { overflow: hidden; touch-action: none; }
.stage > .board { max-width: calc((100dvh - 50px) * var(--shape, 3 / 2)); margin-inline: auto; }

@media (max-width: 1019px) {
  /* This layout is long enough to have a scroll bar, and the park mustn't jump when that goes. */
  html:has(.page.running) { scrollbar-gutter: stable; }
  .page { max-width: max(480px, (100dvh - 50px) * 1.5); padding: 0 10px 16px; }
  .page > header { flex-wrap: wrap; gap: 0 4px; padding-top: 4px; }
  .page > header > nav { order: 1; width: 100%; }
  h1 { margin-right: auto; font-size: 1.4rem; }
  main { grid-template-columns: minmax(0, 1fr); gap: 8px; }
}

/* On an upright phone the park is turned to fill the screen. controls.stet has the same query. */
@media (max-width: 640px) and (orientation: portrait) {
  .board { --shape: 2 / 3; aspect-ratio: var(--shape); }
  .page .board > svg { position: absolute; inset: 50% auto auto 50%; width: 150%; max-width: none; translate: -50% -50%; rotate: 90deg; }
  .board text { rotate: -90deg; }
  .bar { flex-wrap: wrap; gap: 0 10px; height: auto; min-height: 40px; font-size: 0.8rem; }
  .bar h2 { font-size: 1rem; }
  .study .bar { padding: 6px 0; }
  .study .bar h2 { width: 100%; }
}

@media (prefers-reduced-motion: reduce) {
  * { animation: none !important; }
}
