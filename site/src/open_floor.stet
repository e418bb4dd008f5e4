// A drawing that's well clear of the walls and the furniture is searched on a floor of its own, as
// it lay before it was moved. The search then sees the very same numbers wherever the drawing is.
import ./footprint { Ground, Corridor }
import ./geometry { Point }
import ./hints { Hints }
import ./lines { Line }
import ./room { Room }
import ./trail { Trail }
import ./reading

// This is 30 cm, less a millimeter for rounding.
const margin = 299.0

const largest_floor = Room { width_cm: 600, depth_cm: 600 }

// Adding `way_back` to a place here gives the one on the real floor.
pub data OpenFloor { lines: List<Line>, ground: Ground, way_back: Point }

// `all_lines` are what these strokes are read as. Returns none if one is near a wall or furniture.
pub fn open_floor_for(
  all_lines: [Line],
  strokes: [List<Point>],
  room: Room,
  hints: Hints,
) -> OpenFloor? {
  unmoved = hints.unmoved(strokes)
  trails = all_lines.flat_map(line => line.strokes).filter_map(index => Trail.along(unmoved[index]))
  posts = trails.flat_map(trail => trail.points)
  if not posts.all(post => room.has_space(post + hints.moved_by.point(), margin)) { return none }

  // What was drawn after a move may never have been on the floor before it.
  inward = Point {
    x: try way_in(posts.map(post => post.x), largest_floor.width()),
    y: try way_in(posts.map(post => post.y), largest_floor.depth()),
  }

  // Track that keeps inside the margin has space wherever the strokes have.
  corridor = Corridor { trails: trails.map(trail => trail.shifted(inward)), reach: margin - 1.0 }
  OpenFloor {
    lines: reading.read(unmoved, joins: hints.joins, kept: hints.kept)
      .map(line => line.shifted(inward)),
    ground: Ground { room: largest_floor, corridor },
    way_back: hints.moved_by.point() - inward,
  }
}

// The shortest shift that leaves the margin between these places and both walls.
fn way_in(places: [F64], far_wall: F64) -> F64? {
  max(margin - (try places.min()), 0.0) + min(far_wall - margin - (try places.max()), 0.0)
}
