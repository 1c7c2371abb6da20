@import "stet/look";

@palette { color: #c8431a; gray: warm }

:root {
  --font-heading: "Iowan Old Style", "Palatino Linotype", Palatino, Georgia, serif;
  --radius: 12px;
  --background: #f8f1e0;
  --paper: #fffcf3;
  --rule: #e2d6ba;
}

/* Each breed has a coat, and an ink for its collar, its card and its curve. */
.greyhound { --ink: #2468c0; --coat: #97a3b4; --trim: #66748a; }
.dalmatian { --ink: #33303c; --coat: #ffffff; --trim: #e9e6e4; }
.poodle { --ink: #c9347f; --coat: #fbd3e2; --trim: #e9a2bf; }
.corgi { --ink: #a36f00; --coat: #ecb653; --trim: #c98a2e; }

.page { max-width: 1500px; margin: 0 auto; padding: 0 20px 20px; }
.stage { position: relative; }

@media (prefers-reduced-motion: reduce) {
  * { animation: none !important; }
}
