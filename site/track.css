/* The wooden pieces. Lengths are in millimeters on the floor. */
.wood { --wood: #efd3a0 }
.wood.large_curve, .wood.small_curve { --wood: #eac992 }
.wood.switch { --wood: #f5dfb4 }
.wood .edge { fill: #8d6433; stroke: #8d6433; stroke-width: 4; stroke-linejoin: round }
.wood .face { fill: var(--wood) }
.wood .groove { fill: none; stroke: #9a6a30; stroke-opacity: 0.6; stroke-width: 5.5 }
.wood .pit { fill: #c8412b; stroke: #8d2a1a; stroke-width: 3 }
.wood .pivot { fill: #8d6433 }
.wood .girder { fill: #d6452e; stroke: #8d2a1a; stroke-width: 2 }
.wood .shade { fill: rgb(0 0 0 / 0.13) }
.peg { fill: #efd3a0; stroke: #8d6433; stroke-width: 1.8 }

@media (prefers-reduced-motion: no-preference) {
  .floor .drop { transform-box: fill-box; transform-origin: center; animation: drop 220ms ease-out backwards }
  .floor .peg { animation: appear 220ms ease-in backwards }
}

@keyframes drop { from { opacity: 0; scale: 1.35 } }
@keyframes appear { from { opacity: 0 } }
