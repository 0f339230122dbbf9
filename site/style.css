@import "stet/look";
@palette { color: #6fb1ff; gray: cool }

:root { color-scheme: dark; --font-size: 14px; --ink: #080b12; --line: #1d2636; }
body { margin: 0; background: var(--ink); }

/* These match the picture's colors, which are in src/picture/palette.stet. */
.strain-generous { --strain: #3fe6c4; }
.strain-fair { --strain: #ffc845; }
.strain-cheat { --strain: #ff4a86; }
[class*=strain-] { color: var(--strain); }

main { display: grid; grid-template-columns: auto minmax(0, 1fr) auto; height: 100dvh; background: var(--ink); }

.stage { position: relative; overflow: hidden; }
.stage canvas { position: absolute; inset: 0; width: 100%; height: 100%; touch-action: none; cursor: crosshair; }
.stage canvas.movable { cursor: grab; }
.stage canvas:focus-visible { outline-offset: -2px; }
.sight { position: absolute; width: 0.9rem; height: 0.9rem; translate: -50% -50%; border: 2px solid white; border-radius: 50%; box-shadow: 0 0 0 2px black; pointer-events: none; }
.stage [role=alert] { position: absolute; inset: 45% 1rem auto; text-align: center; }

.specimen { position: absolute; left: 1rem; top: 1rem; max-width: 16rem; margin: 0; padding: 0.5rem 0.75rem; border: 1px solid var(--line); border-radius: 8px; color: #aebbd0; background: #080b12d9; pointer-events: none; }
.specimen strong { display: block; color: #f5ecd7; }

.progress { position: absolute; right: 1rem; top: 1rem; display: grid; justify-items: end; color: #aebbd0; text-shadow: 0 0 4px black, 0 0 8px black; pointer-events: none; }
.progress strong { color: #f5ecd7; }
.progress button { pointer-events: auto; }

.ending:has(strong) { position: absolute; left: 50%; top: 25%; display: grid; width: max-content; max-width: 17rem; padding: 0.75rem 1rem; translate: -50% -50%; border: 1px solid var(--line); border-radius: 8px; text-align: center; color: #aebbd0; background: #080b12d9; pointer-events: none; }
.ending strong { color: #f5ecd7; }

.hint { position: absolute; left: 1rem; bottom: 1rem; pointer-events: none; }
.hint p { max-width: 12rem; margin: 0.5rem 0 0; color: #aebbd0; text-shadow: 0 0 4px black, 0 0 8px black; }
canvas:not(:focus-visible) ~ .hint .by-keys { display: none; }
.hint .segmented { pointer-events: auto; }

.toolbar { display: flex; flex-direction: column; justify-content: space-between; padding: 0.5rem; overflow: auto; border-right: 1px solid var(--line); }
.toolbar > div { display: flex; flex-direction: column; gap: 2px; }
/* The thirteen buttons draw closer together in a short window. */
.toolbar button { flex-direction: column; gap: 0.2rem; height: auto; width: 3.75rem; padding: clamp(0.1rem, (100dvh - 38rem) / 26, 0.55rem) 0; font-size: 0.75rem; }
.toolbar button svg { width: 1.25rem; height: 1.25rem; }
.toolbar button[aria-pressed=true] { color: #ffe2a8; background: #ffc8451f; }

/* All down to the table of fates has to fit a window 720 pixels high. */
.notebook { display: flex; flex-direction: column; gap: 0.7rem; width: 24.5rem; padding: 0.6rem 1.4rem 1.1rem; overflow: auto; border-left: 1px solid var(--line); }
.notebook h1 { margin: 0; font: 1.5rem/1.2 "Iowan Old Style", Palatino, Georgia, serif; color: #f5ecd7; }
.notebook h2 { margin: 0 0 0.2rem; font-size: 0.7rem; letter-spacing: 0.09em; text-transform: uppercase; color: #8d9cb5; }
.notebook p { margin: 0.2rem 0 0; line-height: 1.35; color: #aebbd0; }
.notebook .caption { min-height: 2lh; color: #e4ebf7; }

.cycle { display: flex; gap: 4px; margin: 0; padding: 0; list-style: none; font-size: 0.75rem; text-align: center; color: #8d9cb5; }
.cycle li { flex: 1; margin: 0; }
.cycle li > span { display: flex; align-items: end; height: 1.6rem; margin-bottom: 0.2rem; overflow: hidden; border-radius: 4px; background: #121a29; }
.cycle li > span > span { flex: 1; background: #34569a; }
.cycle [aria-current=true] { color: white; }
.cycle [aria-current=true] > span > span { background: #6fb1ff; }

.chart { display: block; width: 100%; overflow: visible; }
.chart .ground { fill: #0e1522; }
.chart text { fill: #8d9cb5; font-size: 11px; text-anchor: middle; }
.chart :is(polygon, .bar) { fill: color-mix(in oklab, currentColor 82%, black); }
.chart circle { fill: currentColor; }
.chart line { stroke: currentColor; stroke-width: 0.6; opacity: 0.55; }
.chart .scale line { stroke: white; opacity: 0.18; }
.chart .scale text { text-anchor: end; dominant-baseline: central; }
.chart .beginning line { stroke: white; stroke-width: 1; stroke-dasharray: 3 2; opacity: 0.7; }
.chart .unfinished { fill: none; stroke: #6fb1ff; stroke-dasharray: 3 2; }
.chart .too-few { fill: #ff4a8620; }
.stood { color: #f5ecd7; }
.buckled { color: #ff7a7a; }
.legend { display: flex; justify-content: space-between; margin: 0; padding: 0; list-style: none; font-size: 0.8rem; font-variant-numeric: tabular-nums; }
.legend li { margin: 0; }

.slider { display: grid; grid-template-columns: 4.5rem 1fr 2.5rem; align-items: center; gap: 0.5rem; }
.slider input { grid-column: auto; min-height: 1.5rem; height: 1.5rem; }
.percent { text-align: right; font-variant-numeric: tabular-nums; }

/* Six columns have to fit a phone, even once the counts are in the millions. */
.notebook table :is(th, td) { height: auto; padding: 0.15rem 0.2rem; font-size: 0.75rem; background: none; }
.notebook th { vertical-align: bottom; }
.fates th:nth-child(5) { white-space: normal; }
.notebook .footnote { font-size: 0.8rem; }

/* The record has nine, so their names stand on end. */
.record { --names-height: 4.25rem; margin-top: 0.5rem; outline: none; scroll-margin-top: 0.6rem; }
.record .legend { justify-content: start; gap: 1rem; }
.record .legend li::before { content: ""; display: inline-block; width: 0.7em; height: 0.7em; margin-right: 0.3em; background: currentColor; }
.record h3 { margin: 0.4rem 0 0.2rem; font-size: 0.8rem; }
.record .data-table { max-height: max(15rem, 100dvh - 19rem); margin-top: 0.6rem; }
.record table :is(th, td) { padding-inline: 0.15rem; font-size: 0.7rem; }
.record table th { height: var(--names-height); background: var(--ink); }
.record th:not(:first-child) > * { display: inline-block; writing-mode: vertical-rl; rotate: 180deg; }
/* A generation's heading stays just below the names, until the next one covers it. */
.record .generation { position: sticky; top: var(--names-height); background: var(--ink); }
.record .generation td { padding-top: 0.6rem; white-space: normal; color: #aebbd0; }
.record .generation strong { color: #f5ecd7; }
.record .unfinished strong { color: #6fb1ff; }
.record .generation em { color: #ffe2a8; }

.guide { width: 38rem; background: #0e1522; }
.guide p:not(.muted) { color: inherit; }
.guide h2 { outline: none; }
.guide dl.shortcuts { display: block; columns: 2; column-gap: 2rem; }

.experiment-form { width: 28rem; background: #0e1522; }
.experiment-form .fields { display: grid; grid-auto-flow: column; grid-auto-columns: minmax(0, 1fr); align-items: start; gap: 0.75rem; }

@media (max-width: 900px) {
  main { display: flex; flex-direction: column; height: auto; }
  .stage { order: -1; height: min(100vw + 5rem, 75dvh); }
  .hint { left: 0.75rem; top: 0.4rem; bottom: auto; }
  .specimen { left: 0.5rem; top: auto; bottom: 4.4rem; }
  .progress { inset: auto auto 0.4rem 0.75rem; justify-items: start; font-size: 0.8rem; }
  .hint p { max-width: none; margin-top: 0.2rem; font-size: 0.8rem; }
  .notebook { gap: 1rem; width: auto; padding-top: 1.1rem; border-left: 0; }
  .record .data-table { margin-inline: -0.6rem; padding-inline: 0; }
  .toolbar { border-right: 0; border-block: 1px solid var(--line); }
  .toolbar > div { display: grid; grid-template-columns: repeat(auto-fit, minmax(3.75rem, 1fr)); }
  .toolbar button { width: auto; padding-block: 0.55rem; }
}
