/* The laying guide. It's on white, with a color for each kind of piece, so that it prints well. */
.sheet {
  width: min(100%, max(100dvh - 14rem, 20rem) * var(--shape));
  margin: 0 auto;
  border: 3px solid #5b4636;
  border-radius: 8px;
  overflow: hidden;
}
.sheet svg[role="img"] { display: block; width: 100%; background: #fff }
.sheet .grid { stroke: #e6ebf0 }
.sheet .grid.strong { stroke: #c6d0da }
.sheet .furniture rect { fill: #eef0f3; stroke: #b9c0c9 }

.guide .wood.long_straight { --wood: #8fc1f0 }
.guide .wood.medium_straight { --wood: #9fdcb0 }
.guide .wood.short_straight { --wood: #d3b5f0 }
.guide .wood.mini_straight { --wood: #f5a9c6 }
.guide .wood.large_curve { --wood: #ffd970 }
.guide .wood.small_curve { --wood: #ffab66 }
.guide .wood.switch { --wood: #f58a7c }
.guide .wood.bridge { --wood: #c9ced4 }
.guide .wood .edge { fill: #333; stroke: #333; stroke-width: 5 }
.guide .wood .groove { stroke: #000; stroke-opacity: 0.14 }

.start .arrow { fill: #1750b5; stroke: #fff; stroke-width: 3; stroke-linejoin: round }
.start .sight { stroke: #1750b5; stroke-width: 3; stroke-dasharray: 14 12 }
.start .aim { fill: #fff; stroke: #1750b5; stroke-width: 7 }

.tag circle { fill: #fff; stroke: #333; stroke-width: 3 }
.tag text { fill: #111; font-size: 29px; font-weight: 700; letter-spacing: -1px; text-anchor: middle }
.tag.now circle { fill: #c8412b; stroke: #fff; r: 31px }
.tag.now text { fill: #fff }

/* Track that's on the floor already is pale, and what's to be taken up is only an outline. */
.sheet .kept { opacity: 0.35 }
.sheet .tag.kept { opacity: 0.7 }
.sheet .tag.kept circle { stroke: #999 }
.sheet .tag.kept text { fill: #555 }
.sheet .old .wood > * { display: none }
.sheet .old .wood > .edge { display: inline; fill: none; stroke: #a1127a; stroke-width: 7; stroke-dasharray: 15 10 }
.sheet .wall { fill: none; stroke: #5b4636; stroke-width: 10 }
.letter path { stroke: #a1127a; stroke-width: 6 }
.letter rect { fill: #fff; stroke: #a1127a; stroke-width: 5 }
.letter text { fill: #a1127a; font-size: 31px; font-weight: 700; letter-spacing: -1px; text-anchor: middle }

.parts { display: flex; flex-wrap: wrap; gap: 0.2rem 1.1rem; justify-content: center; margin: 0; padding: 0 }
.parts li { display: flex; align-items: center; gap: 0.3rem; margin: 0 }

.steps p { margin: 0; color: var(--muted-foreground) }
.steps small { display: block }
.steps ol { margin: 0; padding: 0; list-style: none }
.steps li { margin: 0 }
.steps button { display: flex; justify-content: start; align-items: baseline; gap: 0.6rem; width: 100%; padding: 0.25rem 0.4rem; border-radius: 6px; text-align: start; white-space: normal }
.steps button b { flex: none; min-width: 3.4rem; border: 1px solid; border-radius: 1rem; font-size: 0.8rem; text-align: center }
.steps button:hover { background: var(--muted) }
.steps button[aria-pressed="true"] { background: var(--primary); color: var(--primary-foreground) }
.guide .toolbar .actions { gap: 0.4rem }
.guide .toolbar .hint { color: inherit }
.guide .primary { min-width: 8.5rem }

@media screen {
  .sheet .later, .sheet .gone { opacity: 0.14 }
  .sheet .old.now .wood > .edge, .letter.now rect { fill: #a1127a }
  .letter.now text { fill: #fff }
}

@media screen and (width > 58rem) {
  .steps { max-height: calc(100dvh - 5.5rem); overflow-y: auto }
}
