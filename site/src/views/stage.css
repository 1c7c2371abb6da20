.stage { position: relative; }
.moving { --motion: running; }
.board { touch-action: none; cursor: crosshair; user-select: none; }

.notice, .countdown { position: absolute; top: 50%; left: 50%; translate: -50% -50%; }

.notice {
  display: grid;
  gap: 10px;
  justify-items: center;
  width: min(27rem, 92%);
  padding: 20px 24px;
  border-radius: 18px;
  background: var(--paper);
  box-shadow: 0 12px 40px rgb(30 40 10 / 0.35);
  text-align: center;
  animation: appear 0.35s ease-out;
}

.notice h2 { font-size: 1.4rem; }
.notice small { color: var(--muted-foreground); }
.notice .row { justify-content: center; }
.notice button { min-width: 10rem; min-height: 2.75rem; font-size: 1.05rem; }

.countdown {
  top: 28%;
  color: white;
  font: 700 6rem var(--font-heading);
  text-shadow: 0 4px 16px rgb(20 40 10 / 0.6);
  pointer-events: none;
  animation: appear 0.3s ease-out;
}

.spiral {
  position: absolute;
  top: 8px;
  left: 50%;
  display: flex;
  align-items: center;
  gap: 10px;
  padding: 4px 16px;
  border-radius: 99px;
  background: var(--paper);
  font-weight: 600;
  white-space: nowrap;
  translate: -50%;
  pointer-events: none;
}

.spiral progress { width: 70px; }
.spiral.earned { background: #ffd23e; animation: appear 0.3s ease-out; }

@keyframes appear { from { opacity: 0; scale: 0.85; } }

@media (max-height: 480px), (max-width: 380px) {
  .notice { gap: 6px; padding: 12px; }
}

/* A phone on its side has no room in the park for the diagram. */
@media (max-height: 480px) {
  .notice :global(svg) { display: none; }
}
