fn trail_through(corners: [(F64, F64)]) -> Trail {
  Trail.along(corners.map(((x, y)) => Point { x, y })) else panic("it's too short")
}

test "a trail's points are evenly spaced, however fast the hand moved" {
  trail = trail_through([(0.0, 0.0), (3.0, 0.0), (3.0, 0.0), (10.0, 0.0), (100.0, 0.0)])
  expect trail.points.map(point => point.x.round()) == [0.0, 25.0, 50.0, 75.0, 100.0]
  expect trail.length() == 100.0
}

test "a click makes no trail" {
  expect Trail.along([]) is none
  expect Trail.along([Point {}, Point { x: 4.0 }]) is none
}

test "a corner counts as turning until it's passed, and a shaky hand hardly counts" {
  corner = trail_through([(0.0, 0.0), (1000.0, 0.0), (1000.0, 1000.0)]).turning_left()
  expect corner[0].is_near(90.0, 1.0) and corner[65] < 1.0

  shaky = trail_through(List.filled_by(40, i => (F64(i) * 30.0, F64(i % 2) * 12.0)))
  expect shaky.turning_left()[0] < 20.0
}

test "a ring that's started elsewhere has the same points" {
  square = trail_through([(0.0, 0.0), (50.0, 0.0), (50.0, 50.0), (0.0, 50.0), (0.0, 0.0)])
  moved = square.rotated(2)
  expect moved.size() == square.size() and moved.first() == Point { x: 50.0 }
  expect moved.last() == moved.first()
}

test "skipping ahead misses no point that's within reach" (
  corners: List<(u8, u8)>,
  x: u8,
  y: u8,
  reach: u8,
) {
  trail = Trail.along(corners.map(it => Point { x: F64(it.0), y: F64(it.1) } * 8.0)) else return
  point = Point { x: F64(x), y: F64(y) } * 8.0
  expect trail.comes_within(F64(reach) + 0.5, point) == (trail.distance(point) < F64(reach) + 0.5)
}
