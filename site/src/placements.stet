// Every way in which the search can add one piece, worked out once for a piece at the origin.
import ./footprint { Footprint }
import ./geometry { Point, Pose }
import ./pieces { Kind, Piece, Shape, Side, Way }

pub data Placement {
  shape: Shape,
  finish: Pose,
  spare: Pose?,
  // These points are `step` apart along the piece, and end at its finish.
  samples: List<Point>,
  step: F64,
  footprint: Footprint,
}

// What it costs to use a piece at all. Curves are dear, so that track runs straight past a small
// wiggle, and a bridge is kept for where it's needed.
pub table price(kind: Kind) -> F64 {
  :mini_straight => 70_000.0
  :large_curve   => 380_000.0
  :small_curve   => 600_000.0
  :bridge        => 6_000_000.0
  else           => 50_000.0
}

pub fn all_placements() -> List<Placement> { Kind.all.flat_map(shapes_of).map(placement_for) }

fn shapes_of(kind: Kind) -> List<Shape> {
  match kind {
    :turntable => []
    :large_curve | :small_curve => Side.all.map(side => Shape { kind, side })
    :switch => Side.all.flat_map(side => Way.all.map(way => Shape { kind, side, way }))
    else => [Shape { kind }]
  }
}

fn placement_for(shape: Shape) -> Placement {
  piece = Piece { shape }
  rail = piece.rail()
  count = (rail.length / 54.0).round().to_int_clamped(1, 20)
  step = rail.length / F64(count)
  samples = List.filled_by(count, i => rail.pose_at(step * F64(i + 1)).at)

  // A switch is no use unless there's room for a piece at its spare end.
  spare = piece.end(:spare)
  var footprint = Footprint(piece)
  if spare is some(start) {
    footprint.include(Footprint(Piece { shape: Shape { kind: :short_straight }, start }))
  }

  Placement { shape, finish: rail.finish(), spare, samples, step, footprint }
}
