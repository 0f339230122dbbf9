@import "stet/look";
@palette { color: #6fb1ff; gray: cool }

:root { color-scheme: dark; --font-size: 14px; --ink: #080b12; --line: #1d2636; }
body { margin: 0; background: var(--ink); }

/* These match the picture's colors, which are in src/picture/palette.stet. */
.strain-generous { color: #3fe6c4; }
.strain-fair { color: #ffc845; }
.strain-cheat { color: #ff4a86; }

main { display: grid; grid-template-columns: auto minmax(0, 1fr) auto; height: 100dvh; background: var(--ink); }

.stage { position: relative; overflow: hidden; }
.stage canvas { position: absolute; inset: 0; width: 100%; height: 100%; touch-action: none; cursor: crosshair; }
.stage canvas.movable { cursor: grab; }
.stage [role=alert] { position: absolute; inset: 45% 1rem auto; text-align: center; }

.hint { position: absolute; left: 1rem; bottom: 1rem; pointer-events: none; }
.hint p { max-width: 12rem; margin: 0.5rem 0 0; color: #aebbd0; text-shadow: 0 0 4px black, 0 0 8px black; }
.hint .segmented { pointer-events: auto; }

.toolbar { display: flex; flex-direction: column; justify-content: space-between; padding: 0.5rem; overflow: auto; border-right: 1px solid var(--line); }
.toolbar > div { display: flex; flex-direction: column; gap: 2px; }
.toolbar button { flex-direction: column; gap: 0.2rem; height: auto; min-width: 3.75rem; padding: 0.55rem 0; font-size: 0.75rem; }
.toolbar button svg { width: 1.25rem; height: 1.25rem; }
.toolbar button[aria-pressed=true] { color: #ffe2a8; background: #ffc8451f; }

.guide { width: 36rem; }
.guide h2 { outline: none; }
.guide dl.shortcuts { display: block; columns: 2; column-gap: 2rem; }

@media (max-width: 900px) {
  main { display: flex; flex-direction: column; height: auto; }
  .stage { order: -1; height: min(100vw + 5rem, 75dvh); }
  .hint { left: 0.75rem; top: 0; bottom: auto; }
  .hint p { max-width: none; font-size: 0.8rem; }
  .toolbar { border-right: 0; border-block: 1px solid var(--line); }
  .toolbar > div { flex-direction: row; }
  .toolbar button { flex: 1; }
}
