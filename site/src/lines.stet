// A line is what one or more strokes are read as, and what the search lays track along.
import ./geometry { Point }
import ./trail { Trail }

// An end that's this near to other track was meant to touch it.
pub const touching = 100.0

// Two strokes that are this near haven't the space for a track each.
pub const on_top = 45.0

// These are numbers of points on a trail. A stroke may run on past its mark by `overshoot`, and no
// loop can be built that's shorter than `smallest_loop`.
pub const overshoot = 12
pub const smallest_loop = 26
pub const shortest_line = 6

// A ring has no ends. Any other line may start or finish at a switch, on the line whose index is
// given. It can finish on itself, as a reversing loop does.
pub data Line {
  trail: Trail,
  is_ring: Bool = false,
  starts_on: Size? = none,
  ends_on: Size? = none,
  // The strokes that it's made of, by their indexes, in order.
  strokes: List<Size> = [],
}

// The other lines that it branches from, if this is its own index.
pub fn Line.hosts(self, index: Size) -> List<Size> {
  [@starts_on, @ends_on].filter_map(host => host).filter(host => host != index)
}

pub fn Line.shifted(self, way: Point) -> Line { Line { ..self, trail: @trail.shifted(way) } }

// Where it stops without a switch.
pub fn Line.dead_ends(self) -> List<Point> {
  ends = [(@starts_on, @trail.first()), (@ends_on, @trail.last())]
  ends.filter(end => not @is_ring and end.0 is none).map(end => end.1)
}

// The nearest pair of points, among the first few of one trail and the last few of another.
pub fn closest_ends(head: Trail, tail: Trail, few: Size) -> (Size, Size) {
  var best: (Size, Size) = (0, tail.size() - 1)
  for i in 0..min(few, head.size() / 4) {
    for j in tail.size() - min(few, tail.size() / 4)..tail.size() {
      gap = head.points[i].distance(tail.points[j])
      if gap < head.points[best.0].distance(tail.points[best.1]) { best = (i, j) }
    }
  }

  best
}

// If a trail starts on `host`, this gives the index of the point at which it leaves.
pub fn contact(trail: Trail, host: Trail) -> Size? {
  crossing = trail.points[..min(overshoot - 4, trail.size() / 3)].find_where(
    point => host.distance(point) < 20.0
  )
  if crossing is none and host.distance(trail.first()) >= touching { return none }

  // A stroke may be drawn along its host for a while before it turns off.
  var leaves = crossing else 0
  while leaves < trail.size() and host.distance(trail.points[leaves]) < on_top { leaves += 1 }
  leaves
}

// The nearest of the hosts that a trail starts on, by its index, and where the trail leaves that.
pub fn first_contact(trail: Trail, hosts: [Trail]) -> (Size, Size)? {
  by_distance = List.filled_by(hosts.size, i => i).sorted_by(i => hosts[i].distance(trail.first()))
  for i in by_distance {
    if contact(trail, hosts[i]) is some(leaves) { return (i, leaves) }
  }

  none
}
