import random
import ./doodles { curve }
import ./family { family_with_saved }
import ./room { Block, large_room, large_room_with }

type Sketch = line | branch | reversing_loop

// The last stroke has a dead end at `tip`, which it comes to from the left.
fn strokes_for(sketch: Sketch, tip: Point) -> List<List<Point>> {
  spur = [Point { x: 700.0, y: 500.0 }, Point { x: 1300.0, y: 500.0 }, tip]
  match sketch {
    :line => [spur]
    :branch => [curve([(500.0, 1100.0), (500.0, 700.0), (900.0, 300.0), (900.0, 100.0)]), spur]
    :reversing_loop => [
      [tip] + curve([
        (1300.0, 500.0), (200.0, 500.0), (200.0, 1200.0), (800.0, 1200.0), (1200.0, 500.0),
      ]),
    ]
  }
}

const sofa = Block { left: 2000, top: 0, right: 2800, bottom: 1900 }

test "a drawing fits just when no more than 30 cm at a dead end is out of reach" {
  set_time_limit(120s)
  (sketch, room) =
    (each(Sketch.all), each(large_room_with([sofa]), Room { ..large_room, width_cm: 200 }))
  var rng = random.new(Int(sketch))
  for hidden in [0.0, 120.0, 288.0, 296.0, 300.0, 303.0, 307.0, 312.0, 450.0, 700.0] {
    // The stroke crosses into the sofa or the wall at `edge`, and goes on for `hidden` more.
    (bend, edge) =
      (Point { x: 1300.0, y: 500.0 }, Point { x: 2000.0, y: 400.0 + rng.float() * 300.0 })
    var strokes = strokes_for(sketch, edge + (edge - bend) * (hidden / edge.distance(bend)))
    if sketch != :reversing_loop and rng.chance(0.5) { strokes[strokes.size - 1].reverse() }
    railway = family_with_saved(strokes, room).built()
    expect railway.is_complete() == (hidden <= 300.0)
    obstacle = if room.furniture.is_empty() { Obstacle.wall } else { Obstacle.furniture }
    expect railway.obstacles == Obstacle.all.filter(it => it == obstacle and hidden > 300.0)
    expect railway.dead_ends.size
      == if sketch == :branch { 3 } else if sketch == :line { 2 } else { 1 }
  }
}

test "each end has its own 30 cm" {
  chair = Block { left: 0, top: 0, right: 550, bottom: 1900 }
  stroke = curve([(300.0, 900.0), (2250.0, 900.0)])
  expect family_with_saved([stroke], large_room_with([chair, sofa])).built().is_complete()
}

test "a crack between two pieces of furniture doesn't start the 30 cm afresh" {
  room = large_room_with([Block { ..sofa, right: 2110 }, Block { ..sofa, left: 2140 }])
  stroke = curve([(300.0, 900.0), (2400.0, 900.0)])
  expect not family_with_saved([stroke], room).built().is_complete()
}

test "a stroke that wavers along the edge of the furniture is still laid" {
  room = large_room_with([Block { left: 0, top: 0, right: 2800, bottom: 500 }])
  stroke = List.filled_by(10, i => Point {
    x: 300.0 + 200.0 * F64(i),
    y: if i % 2 == 0 { 515.0 } else { 485.0 },
  })

  expect family_with_saved([stroke], room).built().is_complete()
}
