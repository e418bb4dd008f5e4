// Measures track as someone with a ruler would. It knows nothing of the footprints and trails that
// the search goes by, and has its own copy of every size, so that one slip can't change both.
import ./geometry { Point, Pose }
import ./pieces { End, Piece, Shape }
import ./room { Block, Room }

const half_width = 20.0
const turntable_radius = 85.0
const ramp = 216.0
const span = 144.0

// The heights that some wood needs, with an engine on it, in millimeters above the floor.
data Air { low: F64, high: F64 }

const engine_height = 55.0
const deck_height = 60.0
const on_floor = Air { low: 0.0, high: engine_height }
const on_ramp = Air { low: 0.0, high: deck_height + engine_height }
const on_span = Air { low: deck_height, high: deck_height + engine_height }

fn Air.meets(self, other: Air) -> Bool { @low < other.high and other.low < @high }

// A strip of wood of the track's width, which turns evenly by `turn` radians.
data Plank { start: Pose, length: F64, turn: F64 = 0.0, air: Air = on_floor }

// The point that's this far along the plank, and this far to the right of its center line.
fn Plank.point(self, along: F64, aside: F64 = 0.0) -> Point {
  (x, y) = if @turn == 0.0 {
    (along, aside)
  } else {
    radius = @length / @turn
    ((radius - aside) * (along / radius).sin(), radius - (radius - aside) * (along / radius).cos())
  }

  angle = @start.heading.to_radians()
  Point {
    x: @start.at.x + x * angle.cos() - y * angle.sin(),
    y: @start.at.y + x * angle.sin() + y * angle.cos(),
  }
}

// The reverse of `point`, but for which side it's on.
fn Plank.place_of(self, point: Point) -> (F64, F64) {
  angle = @start.heading.to_radians()
  offset = point - @start.at
  x = offset.x * angle.cos() + offset.y * angle.sin()
  y = offset.y * angle.cos() - offset.x * angle.sin()
  if @turn == 0.0 { return (x, y.abs()) }
  radius = @length / @turn.abs()
  inward = radius - (if @turn > 0.0 { y } else { -y })
  (x.atan2(inward) * radius, (x.hypot(inward) - radius).abs())
}

fn Plank.depth_of(self, point: Point) -> F64 {
  (along, aside) = @place_of(point)
  min(half_width - aside, min(along, @length - along))
}

fn Plank.distance(self, point: Point) -> F64 {
  (along, aside) = @place_of(point)
  if 0.0 <= along <= @length { return aside }
  min(point.distance(@point(0.0)), point.distance(@point(@length)))
}

fn Plank.points(self, aside: F64, step: F64) -> List<Point> {
  count = (@length / step).ceil().to_int_clamped(1, 1000)
  List.filled_by(count + 1, i => @point(@length * F64(i) / F64(count), aside: aside))
}

// Points along both edges and the center line, right to the corners, and across both ends.
fn Plank.probes(self) -> List<Point> {
  ends = [-15.0, -10.0, -5.0, 5.0, 10.0, 15.0].flat_map(aside => [
    @point(0.0, aside: aside),
    @point(@length, aside: aside),
  ])
  ends + [-half_width, 0.0, half_width].flat_map(aside => @points(aside, 6.0))
}

fn planks_of(piece: Piece) -> List<Plank> {
  match piece.shape.kind {
    :turntable => []
    :bridge => [
      Plank { start: piece.start, length: ramp, air: on_ramp },
      Plank { start: piece.start.ahead(ramp), length: span, air: on_span },
      Plank { start: piece.start.ahead(ramp + span), length: ramp, air: on_ramp },
    ]
    else => piece.rails().map(rail => {
      Plank { start: rail.start, length: rail.length, turn: rail.turn.to_radians() }
    })
  }
}

// All of a piece's wood. `disc` is the middle of a turntable, and a probe has its heights.
pub type Wood {
  planks: List<Plank>,
  disc: Point?,
  probes: List<(Point, Air)>,
  ends: List<Pose>,
  center: Point,
  reach: F64,
}

pub fn Wood.new(piece: Piece) -> Wood {
  planks = planks_of(piece)
  var probes = planks.flat_map(plank => plank.probes().map(point => (point, plank.air)))
  var disc: Point? = none
  if piece.shape.kind == :turntable {
    middle = piece.start.ahead(turntable_radius)
    disc = middle.at
    probes =
      List.filled_by(120, i => (middle.turned(F64(i * 3)).ahead(turntable_radius).at, on_floor))
    probes.push((middle.at, on_floor))
  }

  center = piece.middle().at
  reach = probes.map(probe => probe.0.distance(center)).max() else 0.0
  Wood { planks, disc, probes, ends: End.all.filter_map(end => piece.end(end)), center, reach }
}

// How far inside this wood a point is, at any of these heights.
fn Wood.depth_of(self, point: Point, air: Air) -> F64 {
  var depth = 0.0
  if @disc is some(middle) and air.meets(on_floor) {
    depth = turntable_radius - middle.distance(point)
  }

  for plank in @planks {
    if plank.air.meets(air) { depth = max(depth, plank.depth_of(point)) }
  }

  depth
}

fn Wood.poke_into(self, other: Wood) -> F64 {
  var deepest = 0.0
  for (point, air) in @probes {
    if point.distance(other.center) > other.reach { continue }
    deepest = max(deepest, other.depth_of(point, air))
  }

  deepest
}

// How many millimeters one of the two reaches into the other.
pub fn Wood.overlap(self, other: Wood) -> F64 {
  if @center.distance(other.center) > @reach + other.reach { return 0.0 }
  max(@poke_into(other), other.poke_into(self))
}

// Two pieces mustn't overlap at all, unless their ends meet. Then a bend may pinch them by 2 mm.
pub fn Wood.is_clear_of(self, other: Wood) -> Bool {
  depth = @overlap(other)
  depth == 0.0 or (depth <= 2.0 and @ends.any(a => other.ends.any(b => could_join(a, b))))
}

fn could_join(a: Pose, b: Pose) -> Bool {
  a.at.distance(b.at) <= 3.0 and ((a.heading - b.heading).floor_mod(360.0) - 180.0).abs() <= 5.0
}

// The space between the two, as seen from above. It can be up to 3 mm too wide.
pub fn Wood.gap_to(self, other: Wood) -> F64 {
  var nearest = F64.infinity()
  for (a, _) in @probes {
    if a.distance(other.center) > other.reach + nearest { continue }
    for (b, _) in other.probes { nearest = min(nearest, a.distance(b)) }
  }

  nearest
}

// How many millimeters it reaches into a wall or the furniture.
pub fn Wood.trespass(self, room: Room) -> F64 {
  floor = Block { left: 0, top: 0, right: room.width_cm * 10, bottom: room.depth_cm * 10 }
  var deepest = 0.0
  for (point, _) in @probes {
    deepest = max(deepest, -depth_in(floor, point))
    for block in room.furniture { deepest = max(deepest, depth_in(block, point)) }
  }

  for block in room.furniture {
    for x in [block.left, block.right] {
      for y in [block.top, block.bottom] {
        corner = Point { x: F64(x), y: F64(y) }
        deepest = max(deepest, @depth_of(corner, on_ramp))
      }
    }
  }

  deepest
}

// This is negative for a point that's outside.
pub fn depth_in(block: Block, point: Point) -> F64 {
  min(
    min(point.x - F64(block.left), F64(block.right) - point.x),
    min(point.y - F64(block.top), F64(block.bottom) - point.y),
  )
}

// The furthest that the center line of any of these pieces gets from the strokes. Turntables stand
// beyond a stroke's end, and are left out.
pub fn stray(pieces: [Piece], strokes: [List<Point>]) -> F64 {
  points = pieces.flat_map(planks_of).flat_map(plank => plank.points(0.0, 20.0))
  points.map(point => distance_to_strokes(point, strokes)).max() else 0.0
}

pub fn distance_to_strokes(point: Point, strokes: [List<Point>]) -> F64 {
  var nearest = F64.infinity()
  for stroke in strokes {
    for i in 1..stroke.size {
      (line, offset) = (stroke[i] - stroke[i - 1], point - stroke[i - 1])
      squared = max(line.x * line.x + line.y * line.y, 0.000_001)
      share = ((offset.x * line.x + offset.y * line.y) / squared).clamp(0.0, 1.0)
      nearest = min(nearest, offset.distance(line * share))
    }
  }

  nearest
}

// The furthest that any of these points is from the center line of the track.
pub fn miss(points: [Point], pieces: [Piece]) -> F64 {
  planks = pieces.flat_map(planks_of)
  points.map(point => planks.map(plank => plank.distance(point)).min() else F64.infinity()).max()
    else 0.0
}

// A stroke's own points, and more between them wherever they're over 2 cm apart.
pub fn points_along(stroke: [Point]) -> List<Point> {
  var points: List<Point> = stroke[..min(1, stroke.size)]
  for i in 1..stroke.size {
    count = (stroke[i].distance(stroke[i - 1]) / 20.0).ceil().to_int_clamped(1, 1000)
    for step in 1..=count {
      points.push(stroke[i - 1] + (stroke[i] - stroke[i - 1]) * (F64(step) / F64(count)))
    }
  }

  points
}

fn wood(shape: Shape, x: F64, y: F64, heading: F64 = 0.0) -> Wood {
  Wood(Piece { shape, start: Pose { at: Point { x, y }, heading } })
}

test "the ruler gives the overlaps that were worked out by hand" {
  straight = wood(Shape { kind: :long_straight }, 0.0, 0.0)
  mini = Shape { kind: :mini_straight }
  expect straight.overlap(wood(mini, 50.0, 41.0)) == 0.0
  expect straight.overlap(wood(mini, 50.0, 37.0)).is_near(3.0, 0.01)
  expect straight.overlap(wood(mini, 100.0, 15.0, heading: 90.0)).is_near(5.0, 0.01)

  // A joint that's bent by 5° pinches its inner corners together by 20 mm × sin 5°.
  expect straight.overlap(wood(mini, 216.0, 0.0, heading: 5.0)) < 1.75
  expect straight.overlap(wood(Shape { kind: :turntable }, 0.0, 103.0)).is_near(2.0, 0.01)

  bridge = wood(Shape { kind: :bridge }, 0.0, 0.0)
  expect bridge.overlap(wood(mini, 237.0, -27.0, heading: 90.0)) == 0.0
  expect bridge.overlap(wood(mini, 232.0, -27.0, heading: 90.0)).is_near(4.0, 0.01)
  expect bridge.overlap(wood(Shape { kind: :bridge }, 288.0, 14.0, heading: 90.0))
    .is_near(6.0, 0.01)
}

test "the ruler gives the distances that were worked out by hand" {
  // Its outer corner is at 222 mm × sin 45° across, and its center line ends 59.16 mm down.
  for side in [pieces.Side.left, :right] {
    curve = Piece { shape: Shape { kind: :large_curve, side } }
    expect miss([Point { y: side.sign * 202.0 }], [curve]).is_near(202.0, 0.01)
    expect miss([Point { x: -30.0, y: 40.0 }], [curve]).is_near(50.0, 0.01)
    expect stray([curve], [[Point {}, Point { x: 500.0 }]]).is_near(59.16, 0.01)
    expect wood(curve.shape, 846.0, 500.0)
      .trespass(Room { width_cm: 100, depth_cm: 190 })
      .is_near(2.98, 0.01)
  }
}
