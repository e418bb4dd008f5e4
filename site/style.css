@import "stet/look";
@import "./panel.css";
@import "./track.css";
@import "./guide.css";

@palette { color: #c8412b; gray: warm }

:root {
  scrollbar-gutter: stable;
  --radius: 10px;
  --font-heading: ui-rounded, "Arial Rounded MT Bold", "Nunito", var(--font-sans);
  --carpet: #4f8a7d;
}

:root, body { background: light-dark(#f8f2e7, #1d1b19) }

.app { max-width: 100rem; margin: 0 auto; padding: 0.75rem 1.25rem 1.5rem }
.app > header { display: flex; flex-wrap: wrap; align-items: center; gap: 0.25rem 0.6rem; margin-bottom: 0.75rem }
.app h1 { margin: 0 1.5rem 0 0; font-size: 1.35rem }
.logo { width: 3.25rem }
.app [role="tabpanel"] { margin: 0; padding: 0 }

.desk { display: grid; grid-template-columns: minmax(0, 1fr) 22rem; gap: 1.25rem; align-items: start }
.stage { display: grid; gap: 0.65rem; grid-template-columns: minmax(0, 1fr) }

@media (max-width: 58rem) {
  .app { padding-inline: 0.6rem }
  .desk { grid-template-columns: minmax(0, 1fr) }
}

/* The floor is as large as fits in the window, whatever its shape. */
.walls {
  width: min(100%, max(100dvh - 13.5rem, 20rem) * var(--shape));
  margin: 0 auto;
  padding: 8px;
  border-radius: 12px;
  background: light-dark(#5b4636, #6d5744);
  box-shadow: 0 6px 20px rgb(60 40 20 / 0.22);
}

.floor {
  display: block;
  width: 100%;
  border-radius: 5px;
  background: var(--carpet);
  cursor: crosshair;
  touch-action: none;
  user-select: none;
}

.grid { fill: none; stroke: rgb(255 255 255 / 0.07); stroke-width: 3 }
.grid.strong { stroke: rgb(255 255 255 / 0.16); stroke-width: 5 }

.stroke {
  fill: none;
  stroke: rgb(255 255 255 / 0.55);
  stroke-width: 11;
  stroke-linecap: round;
  stroke-linejoin: round;
}
.stroke.wet { stroke: #fff; stroke-width: 14 }

.gap { fill: rgb(255 196 61 / 0.25); stroke: #ffc43d; stroke-width: 8; stroke-dasharray: 18 15 }

.verdict { display: grid; gap: 0.2rem; align-content: start; min-height: 3.4rem }
.verdict .row { --gap: 0.4rem }
.verdict h2 { display: flex; align-items: center; gap: 0.4rem; margin-right: 0.4rem; font-size: 1.1rem }
.verdict.ready h2 svg { color: light-dark(#1f7a4d, #6fd6a0) }
.verdict.partial h2 svg { color: light-dark(#a86400, #ffc43d) }
.verdict p { margin: 0; color: var(--muted-foreground) }
.verdict .advice { display: flex; flex-wrap: wrap; align-items: center; gap: 0.2rem 0.6rem; color: inherit }

.status-bar { display: flex; flex-wrap: wrap; gap: 0.5rem 1rem; align-items: start; justify-content: space-between }
.status-bar .verdict { flex: 1 1 22rem }
.test-run { display: flex; align-items: center; gap: 0.75rem }
.test-run > div { display: grid; gap: 0.2rem; width: 10.5rem }
.test-run small { color: var(--muted-foreground); font-variant-numeric: tabular-nums }
.test-run progress { width: 100%; height: 0.4rem }
.test-run button { min-width: 9rem }

.toolbar { display: flex; flex-wrap: wrap; gap: 0.4rem 1rem; align-items: center; justify-content: space-between }
.toolbar .actions { display: flex; align-items: center; gap: 0.15rem }

.floor.with-rubber { cursor: pointer }
.with-rubber .stroke { stroke: #fff; stroke-width: 16 }

.floor.with-move, .with-move .dead-end { cursor: grab }
.floor.sliding { cursor: grabbing }

/* The track waits where it was, until the strokes are let go. */
.sliding .railway { opacity: 0.25 }

.furniture rect { stroke-width: 5 }
.furniture .frame { fill: #44557a; stroke: #2f3c59 }
.furniture .cushion { fill: #6479a8; stroke: #2f3c59 }
.furniture .table { fill: #8a5a3c; stroke: #5d3a24 }
.furniture .inlay { fill: #9d6b49; stroke: #7a4d31 }

.dead-end { cursor: pointer; outline: none; fill: transparent; stroke: #fff; stroke-width: 7; stroke-linecap: round }
.dead-end circle { stroke-width: 5; stroke-dasharray: 10 15 }
.dead-end.turntable { stroke: none }
.dead-end.no_space, .dead-end.none_left { opacity: 0.4 }
.dead-end.left-out { stroke: #ffc43d; opacity: 1 }
.dead-end:hover { fill: rgb(255 255 255 / 0.22) }
.dead-end:focus-visible circle { stroke: #ffc43d; stroke-width: 10; stroke-dasharray: none }

.pen { opacity: 0; pointer-events: none; outline: none; fill: none; stroke: #ffc43d; stroke-width: 9; stroke-linecap: round }
.pen:focus { opacity: 1 }

.toolbar .hint { flex: 1 1 12rem; margin: 0; color: var(--muted-foreground) }
.fading { opacity: 0.15; transition: opacity 200ms }

@media (max-width: 40rem) {
  .toolbar .hint { order: 1; flex-basis: 100% }
  .toolbar .segmented, .test-run { display: flex; flex: 1 1 100%; justify-content: space-between }
  .toolbar .segmented button, .toolbar .actions { flex: 1 }
  .toolbar .actions { justify-content: space-between }
  .walls { padding: 4px; border-radius: 8px }
  .app h1 { margin: 0; font-size: 1.2rem }
}

/* Four tools fit across a phone only with their icons above their names. */
@media (max-width: 28rem) {
  .toolbar .tools button { flex-direction: column; gap: 0; height: auto; padding: 0.3rem 0.25rem 0.15rem }
}

/* Beside the tools, a hint may take two lines. The floor mustn't jump when it changes. */
@media (min-width: 40.01rem) {
  .tools + .hint { min-height: 2lh; align-content: center }
}

@media print {
  :root, body { background: #fff }
  .toolbar, .app [role="tablist"], .sheet button { display: none }
  .desk { display: block }
  .sheet { width: min(100%, 16cm * var(--shape)) }
  .steps { display: block; columns: 2; border: 0; font-size: 10pt }
  .steps section { display: block; margin-bottom: 0.6rem }
  .steps p { margin-block: 0.25rem }
  .steps li { break-inside: avoid }
  .steps button { padding-block: 0.05rem }
}
