// Finds the ring in a trail that comes back to its start.
import ./geometry { turn_between }
import ./lines { closest_ends, overshoot, smallest_loop, touching }
import ./trail { Trail }

// People aim less well at the place where they began.
const nearly_closed = 200.0

// If a trail comes back to its start, this gives the ring that it made, and what was drawn after.
pub fn split_ring(trail: Trail) -> (Trail?, Trail?) {
  (from, to) = find_ring(trail) else return (none, trail)
  ring = Trail.along(trail.points[from..=to] + [trail.points[from]]) else return (none, trail)
  rest = if trail.size() - to > overshoot { trail.from(to) } else { none }
  (Trail { points: ring.points[..ring.size() - 1] + [ring.first()] }, rest)
}

fn find_ring(trail: Trail) -> (Size, Size)? {
  if trail.size() < smallest_loop { return none }

  // A figure of eight may cross its start halfway, but only a full lap passes it the same way.
  lap = return_to_start(trail, widest_angle: 40.0)
  if lap is some(index) and trail.size() - index > overshoot { return (0, index) }

  (from, to) = closest_ends(trail, trail, overshoot)
  gap = trail.points[from].distance(trail.points[to])
  if gap < min(nearly_closed, trail.length() / 8.0) { return (from, to) }

  (0, try return_to_start(trail, widest_angle: 180.0))
}

// Where a trail first passes its own start, at no more than this angle to the way that it set out.
fn return_to_start(trail: Trail, widest_angle: F64) -> Size? {
  for i in smallest_loop..trail.size() {
    gap = trail.points[i].distance(trail.first())
    is_nearest = i + 1 == trail.size() or trail.points[i + 1].distance(trail.first()) >= gap
    angle = turn_between(trail.heading_at(0), trail.heading_at(i)).abs()
    if gap < touching and is_nearest and angle <= widest_angle { return i }
  }

  none
}
