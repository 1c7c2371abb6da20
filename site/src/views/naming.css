h3 { margin-right: auto; color: var(--ink); font-size: 1.1rem; }

.question { --portrait: 38px; margin-bottom: 6px; padding: 6px 8px 8px; border: 1px solid var(--rule); border-radius: 14px; background: var(--paper); }
.question.lit { border-color: var(--ink); box-shadow: 0 0 0 1px var(--ink); }
.who, .answer, .answer span { display: flex; align-items: center; gap: 8px; }

.choices { display: grid; grid-template-columns: repeat(4, 1fr); gap: 4px; margin-top: 6px; }
.choices button { height: 42px; padding: 2px 4px; border-radius: 9px; font-size: 0.8rem; line-height: 1.1; white-space: normal; }
.choices [aria-pressed="true"] { border-color: var(--ink); background: var(--ink); color: white; opacity: 1; }

.answer { justify-content: space-between; padding: 2px 4px 0 46px; }
.answer span { gap: 3px; font-size: 0.8rem; }
.stakes { margin-bottom: 8px; font-size: 0.8rem; }
.reminder { margin-top: 5px; color: var(--muted-foreground); font-size: 0.8rem; }
.reminder b { color: var(--foreground); }

/* It reaches a little past its spot, since a second press is never quite where the first was. */
.cover { position: fixed; z-index: 1; box-sizing: content-box; margin: -8px; padding: 8px; -webkit-tap-highlight-color: transparent; }
