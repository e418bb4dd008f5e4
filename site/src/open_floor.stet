// A drawing that's well clear of the walls and the furniture is searched on a floor of its own, as
// it lay before it was moved. The search then sees the very same numbers wherever the drawing is.
import ./brief { Brief }
import ./footprint { Corridor, Ground }
import ./geometry { Point }
import ./reading { read_in_place }
import ./rereading { Reading }
import ./room { Room }
import ./trail { Trail }
import ./worksite { Plot }

// This is 30 cm, less a millimeter for rounding.
const margin = 299.0

const largest_floor = Room { width_cm: 600, depth_cm: 600 }

// Returns none if a stroke is near a wall or furniture, or if track is kept, which can't be moved.
pub fn open_floor_plot(reading: Reading, brief: Brief) -> Plot? {
  if not brief.remnants.is_empty() { return none }
  (unmoved, slid) = (brief.scribble.unmoved(), brief.scribble.slid_in_all.point())
  trails = reading.lines
    .flat_map(line => line.strokes)
    .filter_map(index => Trail.along(unmoved.strokes[index]))
  posts = trails.flat_map(trail => trail.points)
  if not posts.all(post => brief.room.has_space(post + slid, margin)) { return none }

  // What was drawn after a move may never have been on the floor before it.
  inward = Point {
    x: try way_in(posts.map(post => post.x), largest_floor.width()),
    y: try way_in(posts.map(post => post.y), largest_floor.depth()),
  }

  // Track that keeps inside the margin has space wherever the strokes have.
  corridor = Corridor { trails: trails.map(trail => trail.shifted(inward)), reach: margin - 1.0 }
  Plot {
    lines: read_in_place(unmoved).map(line => line.shifted(inward)),
    adrift: reading.adrift,
    ground: Ground { room: largest_floor, corridor },
    way_back: slid - inward,
  }
}

// The shortest shift that leaves the margin between these places and both walls.
fn way_in(places: [F64], far_wall: F64) -> F64? {
  max(margin - (try places.min()), 0.0) + min(far_wall - margin - (try places.max()), 0.0)
}
