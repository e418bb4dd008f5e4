/* The wooden pieces. Lengths are in millimeters on the floor. */
.wood { --wood: #efd3a0 }
.wood.large_curve, .wood.small_curve { --wood: #eac992 }
.wood.switch { --wood: #f5dfb4 }
.wood .edge { fill: #8d6433; stroke: #8d6433; stroke-width: 4; stroke-linejoin: round }
.wood .face { fill: var(--wood) }
.wood .groove { fill: none; stroke: #9a6a30; stroke-opacity: 0.6; stroke-width: 5.5 }
.wood .pit { fill: #c8412b; stroke: #8d2a1a; stroke-width: 3 }
.wood .pivot { fill: #8d6433 }
.wood .girder { fill: #d6452e; stroke: #8d2a1a; stroke-width: 2 }
.wood .shade { fill: rgb(0 0 0 / 0.13) }
.peg { fill: #efd3a0; stroke: #8d6433; stroke-width: 1.8 }

/* Track that's on the real floor already. */
.floor .kept .face { fill: #e9edec }
.floor .kept .edge { fill: #66726f; stroke: #66726f }
.floor .kept .groove { stroke: #7d8986 }

.engine, .logo { --paint: #d93a26; --roof: #24364a; pointer-events: none }
.engine.livery-1 { --paint: #2f74d0; --roof: #b7301f }
.engine.livery-2 { --paint: #f2b01e; --roof: #1f5e3d }
.engine.livery-3 { --paint: #8a4fc2; --roof: #24364a }
:is(.engine, .logo) .shadow { fill: rgb(0 0 0 / 0.18) }
:is(.engine, .logo) .iron { fill: #20242a }
:is(.engine, .logo) .paint { fill: var(--paint) }
:is(.engine, .logo) .roof { fill: var(--roof) }
:is(.engine, .logo) .shine { fill: rgb(255 255 255 / 0.2) }
:is(.engine, .logo) .brass { fill: #f6c74a }
:is(.engine, .logo) .bands { stroke: #f6c74a; stroke-width: 3 }
.engine .puff { fill: #fff; opacity: 0; transform-box: fill-box; transform-origin: center }

@media (prefers-reduced-motion: no-preference) {
  .floor .drop { transform-box: fill-box; transform-origin: center; animation: drop 220ms ease-out backwards }
  .floor .kept .drop { animation: none }
  .engine .puff { animation: puff 1s linear infinite }
  .floor .peg { animation: appear 220ms ease-in backwards }
}

@keyframes drop { from { opacity: 0; scale: 1.35 } }
@keyframes appear { from { opacity: 0 } }
@keyframes puff { from { opacity: 0.85; scale: 0.6 } to { opacity: 0; scale: 2.8; translate: -170px 0 } }
