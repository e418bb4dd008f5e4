// The outline of a piece's wood, right to its corners, cut into slabs that have no hollows.
import ./geometry { Point, Pose }
import ./pieces { Kind, Piece, Rail, track_width }
import ./room { Block }

// This much of a bridge's middle is high enough for other track to pass under.
pub const bridge_span = 144.0

const slabs_in_a_curve = 3
const sides_of_a_turntable = 16

pub type Level = floor | ramp | span

// Whether wood at these two levels can be over the same spot. A ramp rises through both.
pub table can_cross(a: Level, b: Level) -> Bool {
  :floor | :span  => true
  :span  | :floor => true
  _      | _      => false
}

// The corners go clockwise.
pub data Slab { corners: List<Point>, level: Level = :floor }

// Between them they cover all of the wood, and up to 2 mm more along a rounded edge.
pub fn slabs_of(piece: Piece) -> List<Slab> {
  match piece.shape.kind {
    :turntable => [round_slab(piece.middle(), Kind.turntable.length / 2.0)]
    :bridge => {
      rail = piece.rail()
      ramp = (rail.length - bridge_span) / 2.0
      [
        Slab { ..slab_along(rail, 0.0, ramp), level: :ramp },
        Slab { ..slab_along(rail, ramp, ramp + bridge_span), level: :span },
        Slab { ..slab_along(rail, ramp + bridge_span, rail.length), level: :ramp },
      ]
    }
    else => piece.rails().flat_map(rail => {
      count = if rail.turn == 0.0 { 1 } else { slabs_in_a_curve }
      step = rail.length / F64(count)
      List.filled_by(count, i => slab_along(rail, step * F64(i), step * F64(i + 1)))
    })
  }
}

fn slab_along(rail: Rail, from: F64, to: F64) -> Slab {
  var left = track_width / 2.0, right = track_width / 2.0

  // A curve's outer corners are moved out, until the line between them clears its edge.
  if rail.turn != 0.0 {
    outer = corner_radius(rail.radius() + track_width / 2.0, rail.turn * (to - from) / rail.length)
    if rail.turn > 0.0 { left = outer - rail.radius() } else { right = outer - rail.radius() }
  }

  (near, far) = (rail.pose_at(from).turned(90.0), rail.pose_at(to).turned(90.0))
  Slab {
    corners: [near.ahead(-left).at, far.ahead(-left).at, far.ahead(right).at, near.ahead(right).at],
  }
}

// One of its sides faces straight back, where the track comes in.
fn round_slab(middle: Pose, radius: F64) -> Slab {
  angle = 360.0 / F64(sides_of_a_turntable)
  reach = corner_radius(radius, angle)
  Slab {
    corners: List.filled_by(sides_of_a_turntable, i => {
      middle.turned((F64(i) + 0.5) * angle).ahead(reach).at
    }),
  }
}

// How far from a circle's middle two corners are, if they're this many degrees apart and the side
// between them just touches it.
fn corner_radius(radius: F64, degrees: F64) -> F64 { radius / (degrees / 2.0).to_radians().cos() }

pub fn Slab.under(block: Block) -> Slab {
  corners = [
    (block.left, block.top),
    (block.right, block.top),
    (block.right, block.bottom),
    (block.left, block.bottom),
  ]
  Slab { corners: corners.map(((x, y)) => Point { x: F64(x), y: F64(y) }) }
}

// Whether the two reach more than `slack` into each other, as seen from above.
pub fn Slab.overlaps(self, other: Slab, slack: F64 = 0.0) -> Bool {
  not @has_side_clear_of(other, slack) and not other.has_side_clear_of(self, slack)
}

// Two shapes without hollows are apart just when one has a side that all of the other is beyond.
fn Slab.has_side_clear_of(self, other: Slab, slack: F64) -> Bool {
  for i, from in @corners {
    to = @corners[(i + 1) % @corners.size]
    outward = Point { x: to.y - from.y, y: from.x - to.x }
    least = outward.dot(from) - slack * from.distance(to)
    if other.corners.all(corner => outward.dot(corner) >= least) { return true }
  }

  false
}
