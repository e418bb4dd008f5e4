import random
import ./pieces { End, Shape, Side, Way }
import ./room { Block, large_room_with }
import ./ruler { Wood }

fn piece(kind: Kind, x: F64, y: F64, heading: F64 = 0.0) -> Piece {
  Piece { shape: Shape { kind }, start: Pose { at: Point { x, y }, heading } }
}

const empty = Ground { room: Room { width_cm: 200, depth_cm: 100 } }

test "pieces that are joined don't touch, however the joint is bent" (a: Shape, b: Shape) {
  // Nothing follows a turntable, and a switch's fork may really be in the way of its neighbor.
  if a.kind is :turntable | :switch or b.kind == :switch { return }
  hall = Ground { room: Room { width_cm: 400, depth_cm: 400 } }
  first = Piece { shape: a, start: Pose { at: Point { x: 2000.0, y: 2000.0 } } }
  for bend in [-5.0, 0.0, 5.0] {
    second = Piece { shape: b, start: first.rail().finish().turned(bend) }
    expect hall.has_space([first, second])
  }
}

test "tracks can lie side by side, but can't overlap or cross" {
  straight = piece(:long_straight, 500.0, 500.0)
  expect empty.has_space([straight, piece(:long_straight, 514.0, 548.0)])
  expect not empty.has_space([straight, piece(:long_straight, 514.0, 539.0)])
  expect not empty.has_space([straight, piece(:long_straight, 608.0, 400.0, heading: 90.0)])
}

test "track passes under a bridge's span, but not through its ramps or another span" {
  bridge = piece(:bridge, 500.0, 500.0)
  expect empty.has_space([bridge, piece(:long_straight, 788.0, 400.0, heading: 90.0)])
  expect not empty.has_space([bridge, piece(:long_straight, 720.0, 400.0, heading: 90.0)])
  expect not empty.has_space([bridge, piece(:bridge, 788.0, 212.0, heading: 90.0)])
}

test "a bridge's ramp can't pass under another's span" {
  // The second bridge is four fifths of the way up its ramp where it meets the first.
  bridges = [piece(:bridge, 500.0, 500.0), piece(:bridge, 788.0, 330.0, heading: 90.0)]
  expect not empty.has_space(bridges) and not empty.has_space(bridges.reversed())
}

test "track keeps off the walls and the furniture" {
  sofa = Block { left: 1000, top: 0, right: 1500, bottom: 400 }
  ground = Ground { room: Room { ..empty.room, furniture: [sofa] } }
  expect ground.has_space([piece(:long_straight, 1100.0, 432.0)])
  expect not ground.has_space([piece(:long_straight, 1100.0, 415.0)])
  expect not ground.has_space([piece(:long_straight, 100.0, 985.0)])
  expect not ground.has_space([piece(:long_straight, 1800.0, 700.0)])
  expect not ground.has_space([piece(:turntable, 300.0, 70.0)])
}

test "a corner of the furniture can't poke into a piece, anywhere along it" {
  ground = Ground {
    room: large_room_with([Block { left: 500, top: 500, right: 900, bottom: 900 }]),
  }

  beside_corner = Pose { at: Point { x: 913.5, y: 913.5 }, heading: -45.0 }
  for along in 0..=216 {
    start = beside_corner.ahead(-F64(along))
    expect not ground.has_space([Piece { shape: Shape { kind: :long_straight }, start }])
  }
}

test "a footprint that's moved is that of the piece in its new place" (shape: Shape) {
  start = Pose { at: Point { x: 300.0, y: 700.0 }, heading: 112.0 }
  moved = Footprint(Piece { shape }).moved_to(start)
  made = Footprint(Piece { shape, start })
  expect made.center.distance(moved.center) < 0.001 and made.reach.is_near(moved.reach, 0.001)
  for i, disc in made.discs { expect disc.at.distance(moved.discs[i].at) < 0.001 }
  expect moved.piece == made.piece
  for i, end in made.ends { expect Play.snug.allows(end, moved.ends[i].reversed()) }
}

test "two pieces that meet flush, by any of their ends, have space only if they're clear" {
  shapes = Kind.all.flat_map(kind => Side.all.map(side => Shape { kind, side }))
    + Side.all.flat_map(side => Way.all.map(way => Shape { kind: :switch, side, way }))
  for shape in shapes {
    first = Piece { shape, start: Pose { at: middle_of_hall } }
    for start in End.all.filter_map(end => first.end(end)) {
      for second in shapes.map(next => Piece { shape: next, start }) {
        if Ground { room: great_hall }.has_space([first, second]) {
          expect Wood(first).is_clear_of(Wood(second))
        }
      }
    }
  }
}

test "the corner of an open end can't lie inside another piece" {
  short = piece(:short_straight, 1191.4, 752.3, heading: -131.87)
  long = piece(:long_straight, 932.4, 592.0, heading: 34.97)
  expect Wood(short).overlap(Wood(long)) > 2.0
  expect not empty.has_space([short, long]) and not empty.has_space([long, short])
}

test "a curve's outer corner can't poke into a wall or the furniture" {
  curve = Shape { kind: :small_curve, side: :right }
  sofa = Block { left: 1000, top: 0, right: 1500, bottom: 400 }
  room = Room { ..empty.room, furniture: [sofa] }
  for corner in [Point { x: 500.0, y: -0.5 }, Point { x: 1200.0, y: 399.5 }] {
    for heading in 30..70 {
      start = Pose { at: corner, heading: F64(heading) + 90.0 }.ahead(20.0).turned(-90.0)
      expect not Ground { room }.has_space([Piece { shape: curve, start }])
    }
  }
}

fn any_piece(edit rng: random.Rng, at: Point) -> Piece {
  shape = Shape {
    kind: Kind.all[rng.below(Kind.all.size)],
    side: Side.all[rng.below(2)],
    way: Way.all[rng.below(4)],
  }

  Piece { shape, start: Pose { at, heading: rng.float() * 360.0 } }
}

// Slides a piece in from far off, and gives it where it was last said to have space.
fn pushed_until_refused(moving: Piece, from: F64, ground: Ground) -> Piece {
  var free = 1400.0, refused = 0.0
  for _ in 0..16 {
    middle = (free + refused) / 2.0
    if ground.has_space([slid(moving, from, middle)]) { free = middle } else { refused = middle }
  }

  slid(moving, from, free)
}

fn slid(moving: Piece, heading: F64, distance: F64) -> Piece {
  at = moving.start.at + direction(heading) * distance
  Piece { ..moving, start: Pose { ..moving.start, at } }
}

const great_hall = Room { width_cm: 600, depth_cm: 600 }
const middle_of_hall = Point { x: 3000.0, y: 3000.0 }

test "a piece that's pushed toward another is stopped before they overlap, and not long before" {
  var rng = random.new(1)
  for _ in 0..1500 {
    still = any_piece(edit rng, middle_of_hall)
    moving = any_piece(edit rng, still.rail().pose_at(rng.float() * still.rail().length).at)
    var ground = Ground { room: great_hall }
    ground.cover([still])
    stopped = pushed_until_refused(moving, rng.float() * 360.0, ground)
    expect Wood(stopped).is_clear_of(Wood(still))
    expect Wood(stopped).gap_to(Wood(still)) < 10.0
  }
}

test "a piece that's said to have space across a bridge is clear of it, at every height" {
  var rng = random.new(3)
  bridge = Piece { shape: Shape { kind: :bridge }, start: Pose { at: middle_of_hall } }
  var crossings = 0
  for _ in 0..2000 {
    // Some part of the piece is put right on the bridge's center line.
    loose = any_piece(edit rng, Point {})
    part = loose.rail().pose_at(rng.float() * loose.rail().length).at
    spot = bridge.rail().pose_at(rng.float() * bridge.rail().length).at
    across = Piece { ..loose, start: Pose { ..loose.start, at: spot - part } }
    if not Ground { room: great_hall }.has_space([bridge, across]) { continue }
    expect Wood(across).is_clear_of(Wood(bridge))
    crossings += 1
  }

  expect crossings > 50
}

test "a piece that's pushed toward furniture is stopped before it gets there" {
  var rng = random.new(2)
  room = Room {
    ..great_hall,
    furniture: [Block { left: 2950, top: 2950, right: 3050, bottom: 3050 }],
  }

  for _ in 0..1500 {
    moving = any_piece(edit rng, middle_of_hall)
    stopped = pushed_until_refused(moving, rng.float() * 360.0, Ground { room })
    expect Wood(stopped).trespass(room) == 0.0
  }
}
