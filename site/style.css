@import "stet/look";

@palette { color: #c8431a; gray: warm }

/* --paper, --rule and each runner's ink come from src/views/inks.stet. */
:root {
  --font-heading: "Iowan Old Style", "Palatino Linotype", Palatino, Georgia, serif;
  --radius: 12px;
  --background: light-dark(#f8f1e0, #1d1915);
}

/* Each breed has a coat, and an ink for its collar, its card and its curve. */
.greyhound { --ink: var(--greyhound-ink); --coat: #7487a5; --trim: #4a5973; }
.dalmatian { --ink: var(--dalmatian-ink); --coat: #ffffff; --trim: #e9e6e4; }
.poodle { --ink: var(--poodle-ink); --coat: #fbd3e2; --trim: #e9a2bf; }
.corgi { --ink: var(--corgi-ink); --coat: #ecb653; --trim: #c98a2e; }

/* The park is as large as it can be while it still fits in the window's height, so its size follows from all that's round it. */
.page {
  --header-height: 60px;
  --bar-height: 40px;
  --foot-padding: 16px;
  --side-padding: 20px;
  --cards-width: 320px;
  --cards-gap: 20px;
  --tools-height: 0px;

  /* The whole page shows at once, with 4px to spare. */
  --above-and-below: calc(var(--header-height) + var(--bar-height) + var(--tools-height) + var(--foot-padding) + 4px);
  --beside: calc(var(--cards-gap) + var(--cards-width) + 2 * var(--side-padding));

  /* In a lower or narrower window, just the park and its bar show, with 10px to spare. sight.css holds a chase to this. */
  --tallest-park: calc(100dvh - var(--bar-height) - 10px);

  max-width: max(1020px, (100dvh - var(--above-and-below)) * 1.5 + var(--beside));
  margin: 0 auto;
  padding: 0 var(--side-padding) var(--foot-padding);
}

/* Under the drawing are a row of tools and a line of the legend. */
.page:has(.study) { --tools-height: 64px; }
.page:focus, h2:focus { outline: none; }
.page > header { display: flex; align-items: center; gap: 6px; min-height: var(--header-height); }
h1, h2, h3, p { margin: 0; }
h1, h2, h3 { font-family: var(--font-heading); }
h1 { font-size: 1.7rem; white-space: nowrap; }

main { display: grid; grid-template-columns: minmax(0, 1fr) var(--cards-width); gap: var(--cards-gap); }

.bar { display: flex; align-items: center; gap: 18px; height: var(--bar-height); white-space: nowrap; }
.bar h2 { margin-right: auto; font-size: 1.2rem; }
.bar b { font-variant-numeric: tabular-nums; }

.onward { width: 100%; min-height: 2.75rem; margin: 6px 0; font-size: 1rem; }

.board { position: relative; overflow: hidden; border-radius: 16px; box-shadow: 0 3px 14px rgb(70 50 10 / 0.22); }

@media (max-width: 1019px) {
  .page { --side-padding: 10px; max-width: max(480px, var(--tallest-park) * 1.5); }
  .page > header { flex-wrap: wrap; gap: 0 4px; padding-top: 4px; }
  .page > header > nav { order: 1; width: 100%; }
  h1 { margin-right: auto; font-size: 1.4rem; }
  main { grid-template-columns: minmax(0, 1fr); gap: 8px; }
}

/* On an upright phone the park is turned to fill the screen. controls.stet has the same query. */
@media (max-width: 640px) and (orientation: portrait) {
  .board { --shape: 2 / 3; aspect-ratio: var(--shape); }
  .page .board > svg { position: absolute; inset: 50% auto auto 50%; width: 150%; max-width: none; translate: -50% -50%; rotate: 90deg; }
  .board text { rotate: -90deg; }
  .bar { flex-wrap: wrap; gap: 0 10px; height: auto; min-height: var(--bar-height); font-size: 0.8rem; }
  .bar h2 { font-size: 1rem; }
  .study .bar { padding: 6px 0; }
  .study .bar h2 { width: 100%; }
}

@media (prefers-reduced-motion: reduce) {
  * { animation: none !important; }
}
