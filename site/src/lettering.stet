// Where the picture marks the pieces that are to be taken up.
import ./geometry { Point }
import ./pieces { Piece }
import ./room { Room }

// These are in millimeters. A letter is about 50 across.
const elbow_room = 60.0
const margin = 130.0

// The far corner of the picture. That's the floor's, unless it has been made too small for them.
pub fn far_corner(room: Room, to_take_up: [Piece]) -> Point {
  var corner = Point { x: room.width(), y: room.depth() }
  for point in to_take_up.flat_map(posts_of) {
    if point.x > room.width() { corner.x = max(corner.x, point.x + margin) }
    if point.y > room.depth() { corner.y = max(corner.y, point.y + margin) }
  }

  corner
}

// A letter goes on its piece, or else beside it if other track or another letter is there.
pub fn letter_places(to_take_up: [Piece], laid: [Piece], corner: Point) -> List<Point> {
  track = laid.flat_map(posts_of)
  var places = List<Point>()
  for piece in to_take_up {
    across = piece.middle().turned(90.0)
    choices = [0.0, 80.0, -80.0, 150.0, -150.0].map(offset => across.ahead(offset).at)
    clear = choices.first_where(place => {
      is_within(place, corner) and is_clear(place, track) and is_clear(place, places)
    })

    places.push(clear else choices[0])
  }

  places
}

fn is_within(place: Point, corner: Point) -> Bool {
  half = elbow_room / 2.0
  half <= place.x <= corner.x - half and half <= place.y <= corner.y - half
}

fn is_clear(place: Point, others: [Point]) -> Bool {
  others.all(other => other.distance(place) >= elbow_room)
}

// Points along a piece, which are near enough together that no letter fits between them.
fn posts_of(piece: Piece) -> List<Point> {
  piece.rails()
    .flat_map(rail => List.filled_by(7, i => rail.pose_at(rail.length * F64(i) / 6.0).at))
}
