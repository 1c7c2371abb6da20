.study { container-type: inline-size; }
.sheet { overflow: hidden; border-radius: 16px; box-shadow: 0 3px 14px rgb(70 50 10 / 0.22); }
.sheet .board { width: 100cqw; border-radius: 0; box-shadow: none; }
.tools { display: flex; flex-wrap: wrap; align-items: center; gap: 6px 10px; margin-top: 10px; }
.legend { margin-top: 6px; color: var(--muted-foreground); font-size: 0.8rem; }
