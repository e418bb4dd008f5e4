import ./pieces { Shape }
import ./room { Block }

fn piece(kind: Kind, x: F64, y: F64, heading: F64 = 0.0) -> Piece {
  Piece { shape: Shape { kind }, start: Pose { at: Point { x, y }, heading } }
}

const empty = Ground { room: Room { width_cm: 200, depth_cm: 100 } }

test "pieces that are joined don't touch, however the joint is bent" (a: Shape, b: Shape) {
  // Nothing follows a turntable, and a switch's fork may really be in the way of its neighbor.
  if a.kind is :turntable | :switch or b.kind == :switch { return }
  hall = Ground { room: Room { width_cm: 400, depth_cm: 400 } }
  first = Piece { shape: a, start: Pose { at: Point { x: 2000.0, y: 2000.0 } } }
  for bend in [-5.0, 0.0, 5.0] {
    second = Piece { shape: b, start: first.rail().finish().turned(bend) }
    expect hall.has_space([first, second])
  }
}

test "tracks can lie side by side, but can't overlap or cross" {
  straight = piece(:long_straight, 500.0, 500.0)
  expect empty.has_space([straight, piece(:long_straight, 514.0, 548.0)])
  expect not empty.has_space([straight, piece(:long_straight, 514.0, 539.0)])
  expect not empty.has_space([straight, piece(:long_straight, 608.0, 400.0, heading: 90.0)])
}

test "track passes under a bridge's span, but not through its ramps or another span" {
  bridge = piece(:bridge, 500.0, 500.0)
  expect empty.has_space([bridge, piece(:long_straight, 788.0, 400.0, heading: 90.0)])
  expect not empty.has_space([bridge, piece(:long_straight, 720.0, 400.0, heading: 90.0)])
  expect not empty.has_space([bridge, piece(:bridge, 788.0, 212.0, heading: 90.0)])
}

test "track keeps off the walls and the furniture" {
  sofa = Block { left: 1000, top: 0, right: 1500, bottom: 400 }
  ground = Ground { room: Room { ..empty.room, furniture: [sofa] } }
  expect ground.has_space([piece(:long_straight, 1100.0, 432.0)])
  expect not ground.has_space([piece(:long_straight, 1100.0, 415.0)])
  expect not ground.has_space([piece(:long_straight, 100.0, 985.0)])
  expect not ground.has_space([piece(:long_straight, 1800.0, 700.0)])
  expect not ground.has_space([piece(:turntable, 300.0, 70.0)])
}

test "a corner of the furniture can't poke into a piece, anywhere along it" {
  ground = Ground {
    room: Room { furniture: [Block { left: 500, top: 500, right: 900, bottom: 900 }] },
  }

  beside_corner = Pose { at: Point { x: 913.5, y: 913.5 }, heading: -45.0 }
  for along in 0..=216 {
    start = beside_corner.ahead(-F64(along))
    expect not ground.has_space([Piece { shape: Shape { kind: :long_straight }, start }])
  }
}

test "a footprint that's moved is that of the piece in its new place" (shape: Shape) {
  start = Pose { at: Point { x: 300.0, y: 700.0 }, heading: 112.0 }
  moved = Footprint(Piece { shape }).moved_to(start)
  for i, disc in Footprint(Piece { shape, start }).discs {
    expect disc.at.distance(moved.discs[i].at) < 0.001
  }
}
