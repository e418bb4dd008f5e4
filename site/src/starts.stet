// Chooses where along a trail to lay the first piece.
import ./footprint { Ground }
import ./geometry { Point, turn_between }
import ./room { Room }
import ./trail { Trail, spacing }

// A ring is searched from the calmest point in one of this many sectors.
const sectors = 3

// This many points of a trail are passed over, to get by whatever stopped the track.
const snag_size = 4

// The ground is open this far from a wall or from furniture.
const clearance = 40.0

// Moves the parts of a trail that hug a wall or the furniture out to where track can lie.
pub fn nudged(trail: Trail, room: Room) -> Trail {
  Trail { points: trail.points.map(point => nudged_point(point, room)) }
}

fn nudged_point(point: Point, room: Room) -> Point {
  if not room.is_bare_floor(point) { return point }
  var moved = point
  for block in room.furniture {
    (edge, distance) = (block.nearest(moved), block.distance(moved))
    if 0.0 < distance < clearance { moved = edge + (moved - edge) * (clearance / distance) }
  }

  Point {
    x: moved.x.clamp(clearance, room.width() - clearance),
    y: moved.y.clamp(clearance, room.depth() - clearance),
  }
}

// Cuts off the start of a trail, as far as it lies on furniture or other track.
pub fn trimmed(trail: Trail, ground: Ground) -> Trail {
  first_free = trail.points.find_where(point => ground.is_open(point)) else 0
  trail.from(first_free) else trail
}

// If track got only `laid` millimeters along a trail, this gives the rest from its longest open
// stretch, unless that's no longer.
pub fn beyond(trail: Trail, laid: F64, ground: Ground) -> Trail? {
  rest = try trail.from((laid / spacing).to_int_clamped(0, trail.size()) + snag_size)
  (first, size) = longest_open_row(rest.points, ground)
  if F64(size) * spacing > laid { rest.from(first) } else { none }
}

// The index and the size of the longest row of these points that are all on open ground.
fn longest_open_row(points: [Point], ground: Ground) -> (Size, Size) {
  var best: (Size, Size) = (0, 0)
  var first: Size = 0
  for i, point in points {
    if not ground.is_open(point) {
      first = i + 1
    } else if i + 1 - first > best.1 {
      best = (first, i + 1 - first)
    }
  }

  best
}

// A ring closes best on a straight stretch, away from its junctions, which are at `busy`, and from
// its crossings. Odd attempts go round it the other way.
pub fn ring_from_good_start(ring: Trail, busy: [Point], ground: Ground, attempt: Size) -> Trail {
  trail = if attempt % 2 == 0 { ring } else { ring.reversed() }
  count = trail.size() - 1

  // If furniture cuts the ring, the longest stretch of track starts just beyond it.
  if attempt == 1 {
    (first, size) = longest_open_row(trail.points[..count] + trail.points[..count], ground)
    if 0 < size < count { return trail.rotated(first % count) }
  }

  places = List.filled_by(count, i => i).sorted_by(i => unrest(trail, i, busy, ground))
  sector = attempt / 2 % sectors
  start = places.first_where(i => {
    // The first sector has the calmest point of all in its middle.
    (Int(i) - places[0] + count / sectors / 2).floor_mod(count) * sectors / count == sector
  })

  trail.rotated(start else 0)
}

// How poor a place this is to start a ring.
fn unrest(ring: Trail, index: Size, busy: [Point], ground: Ground) -> F64 {
  count = ring.size() - 1
  here = ring.points[index]
  behind = ring.points[(Int(index) - 6).floor_mod(count)]
  ahead = ring.points[(index + 6) % count]
  var nearest = busy.map(point => point.distance(here)).min() else 1000.0
  for apart in 24..count - 24 by 2 {
    nearest = min(nearest, ring.points[(index + apart) % count].distance(here))
  }

  bend = turn_between(behind.heading_to(here), here.heading_to(ahead)).abs()
  blocked = [behind, here, ahead].count(point => not ground.is_open(point))
  bend + max(500.0 - nearest, 0.0) / 4.0 + F64(blocked) * 1000.0
}
