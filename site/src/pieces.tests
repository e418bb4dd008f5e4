import ./geometry { Point, turn_between }

// Lays shapes end to end, with every joint straight and tight.
pub fn chain(start: Pose, shapes: [Shape]) -> List<Piece> {
  var pieces = List<Piece>(), next = start
  for shape in shapes {
    piece = Piece { shape, start: next }
    next = piece.rail().finish()
    pieces.push(piece)
  }

  pieces
}

fn is_at(pose: Pose?, x: F64, y: F64, heading: F64) -> Bool {
  found = pose else return false
  found.at.distance(Point { x, y }) < 0.01 and turn_between(found.heading, heading).abs() < 0.01
}

test "a straight ends its length ahead, and both its ends face outward" {
  piece = Piece { shape: Shape { kind: :long_straight }, start: Pose { heading: 90.0 } }
  expect is_at(piece.end(:entry), 0.0, 0.0, 270.0)
  expect is_at(piece.end(:exit), 0.0, 216.0, 90.0)
  expect piece.end(:spare) is none
}

test "every piece that doesn't bend has the size of a common wooden one" {
  kinds = Kind.all.filter(kind => not kind.is_curve())
  expect kinds.map(kind => Piece { shape: Shape { kind } }.rail().finish().at.x)
    == [216.0, 144.0, 108.0, 54.0, 144.0, 576.0, 170.0]
}

test "two curves make a quarter of a circle, to either side" {
  large = chain(Pose {}, List.filled(2, Shape { kind: :large_curve, side: :right }))
  small = chain(Pose {}, List.filled(2, Shape { kind: :small_curve, side: :left }))
  expect is_at(large[1].end(:exit), 202.0, 202.0, 90.0)
  expect is_at(small[1].end(:exit), 110.0, -110.0, -90.0)
}

test "a switch is the same piece of wood, whichever way a line runs through it" {
  // With its stem at the origin, it has these three ends.
  stem = Pose {}
  straight = Pose { at: Point { x: 144.0 } }
  curve = Pose { at: Point { x: 142.836, y: 59.164 }, heading: 45.0 }

  for (way, start, exit, spare) in [
    (Way.stem_to_straight, stem, straight, curve),
    (Way.stem_to_curve, stem, curve, straight),
    (Way.straight_to_stem, straight.reversed(), stem.reversed(), curve),
    (Way.curve_to_stem, curve.reversed(), stem.reversed(), straight),
  ] {
    piece = Piece { shape: Shape { kind: :switch, side: :right, way }, start }
    expect is_at(piece.end(:exit), exit.at.x, exit.at.y, exit.heading)
    expect is_at(piece.end(:spare), spare.at.x, spare.at.y, spare.heading)
  }
}

test "a turntable has only one end" {
  piece = Piece { shape: Shape { kind: :turntable } }
  expect End.all.filter(end => piece.end(end) is not none) == [End.entry]
}

test "a reversed rail leads back to where it started" (shape: Shape) {
  for rail in Piece { shape }.rails() {
    back = rail.reversed().finish().reversed()
    expect is_at(back, rail.start.at.x, rail.start.at.y, rail.start.heading)
  }
}

test "a reversed piece is the same wood, with its entry and its exit swapped" (shape: Shape) {
  piece = Piece { shape, start: Pose { at: Point { x: 300.0, y: 200.0 }, heading: 33.0 } }
  if shape.kind == :turntable { return }
  back = piece.reversed()
  expect back.lies_as(piece) and piece.lies_as(back)
  expect is_at(back.end(:exit), 300.0, 200.0, 213.0)
}
