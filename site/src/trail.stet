// A stroke as the search follows it: points at an even spacing, without the shake of the hand.
import ./geometry { Point, Pose, turn_between }

pub const spacing = 25.0

pub data Trail { points: List<Point> } where points.size >= 2

// Returns none if the path is too short to have a direction.
pub fn Trail.along(path: [Point]) -> Trail? {
  var previous = try path.first()
  var points: List<Point> = [previous]
  var to_go = spacing
  for next in path {
    while previous.distance(next) >= to_go {
      previous = previous + (next - previous) * (to_go / previous.distance(next))
      points.push(previous)
      to_go = spacing
    }

    to_go -= previous.distance(next)
    previous = next
  }

  if to_go < spacing / 2.0 { points.push(previous) }
  if points.size < 2 { none } else { Trail { points } }
}

// The trail of a stroke, without the shake of the hand.
pub fn Trail.of_stroke(stroke: [Point]) -> Trail? { Trail.along(stroke)?.smoothed(3) }

// Rounds off whatever is smaller than about `passes` points. The ends stay where they are.
pub fn Trail.smoothed(self, passes: Int) -> Trail {
  var points = @points
  for _ in 0..passes {
    var before = points[0]
    for i in 1..points.size - 1 {
      average = (before + points[i] * 2.0 + points[i + 1]) / 4.0
      before = replace(edit points[i], average)
    }
  }

  Trail { points }
}

pub fn Trail.size(self) -> Size { @points.size }
pub fn Trail.length(self) -> F64 { F64(@size() - 1) * spacing }
pub fn Trail.first(self) -> Point { @points[0] }
pub fn Trail.last(self) -> Point { @points[@size() - 1] }
pub fn Trail.reversed(self) -> Trail { Trail { points: @points.reversed() } }

// What's left from this point on, or none if that's next to nothing.
pub fn Trail.from(self, index: Size) -> Trail? {
  if index + 2 > @size() { none } else { Trail { points: @points[index..] } }
}

pub fn Trail.heading_at(self, index: Int) -> F64 {
  @points[max(index - 2, 0)].heading_to(@points[min(index + 2, @size() - 1)])
}

// The index of the point that's nearest to this one.
pub fn Trail.nearest(self, point: Point) -> Size {
  var best: Size = 0
  for i, other in @points {
    if other.squared_distance(point) < @points[best].squared_distance(point) { best = i }
  }

  best
}

// The same for track that's heading along it, which matters where the trail passes a place twice.
pub fn Trail.place_of(self, pose: Pose) -> Size {
  List.filled_by(@size(), i => Size(i)).min_by(i => {
    @points[i].distance(pose.at).hypot(turn_between(pose.heading, @heading_at(i)))
  }) else panic("a trail has points")
}

pub fn Trail.distance(self, point: Point) -> F64 { @points[@nearest(point)].distance(point) }

// No two points in a row are further apart than `spacing`, so those after a far one are skipped.
pub fn Trail.comes_within(self, reach: F64, point: Point) -> Bool {
  var index = 0
  while index < @size() {
    beyond = @points[index].distance(point) - reach
    if beyond < 0.0 { return true }
    index += (beyond / spacing).to_int_clamped(1, @size())
  }

  false
}

pub fn Trail.shifted(self, way: Point) -> Trail {
  Trail { points: @points.map(point => point + way) }
}

// For each point, how many degrees of turning are still to come. Wiggles that are too small to
// build are left out.
pub fn Trail.turning_left(self) -> List<F64> {
  calm = @smoothed(40)
  var totals = List.filled(@size(), 0.0)
  for i in reverse 0..@size() - 1 {
    totals[i] = totals[i + 1] + turn_between(calm.heading_at(i), calm.heading_at(i + 1)).abs()
  }

  totals
}

// A ring's last point is its first. This gives the same ring, starting from another.
pub fn Trail.rotated(self, start: Size) -> Trail {
  Trail { points: @points[start..@size() - 1] + @points[..start + 1] }
}
