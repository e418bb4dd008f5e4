import ./geometry { Pose }
import ./pieces { Shape, chain }

fn straights(x: F64, y: F64) -> List<Piece> {
  chain(Pose { at: Point { x, y } }, List.filled(2, Shape { kind: :long_straight }))
}

fn letters_at(y: F64, laid: [Piece]) -> List<Point> {
  letter_places(straights(100.0, y), laid, Point { x: 1000.0, y: 1000.0 })
    .map(place => Point { x: place.x.round(), y: place.y.round() })
}

test "a letter is on its piece, or beside it if new track is there, and is never off the picture" {
  expect letters_at(500.0, []) == [Point { x: 208.0, y: 500.0 }, Point { x: 424.0, y: 500.0 }]
  expect letters_at(500.0, straights(316.0, 500.0))
    == [Point { x: 208.0, y: 500.0 }, Point { x: 424.0, y: 580.0 }]
  expect letters_at(950.0, straights(316.0, 950.0))[1] == Point { x: 424.0, y: 870.0 }
}

test "the picture reaches beyond a smaller floor, to the pieces that were kept there" {
  room = Room { width_cm: 100, depth_cm: 100 }
  expect far_corner(room, straights(500.0, 500.0)) == Point { x: 1000.0, y: 1000.0 }
  expect far_corner(room, straights(900.0, 500.0)) == Point { x: 1462.0, y: 1000.0 }
}
