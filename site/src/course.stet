// What the search is asked to do for one line, and how it measures a piece against that.
import ./geometry { Point, Pose, turn_between }
import ./trail { Trail, spacing }

// No piece's middle is ever further than this from the line that it follows.
pub const widest_stray = 220.0

// A line isn't finished until its track has come this near to all of it.
pub const widest_miss = 250.0

// These are numbers of points on a trail.
const look_ahead = 10
const switch_window = 18
const branch_lead = 20

// Where a side stroke meets the line. `branch` leads away from the point whose index is `at`.
pub data Junction { at: Size, branch: Trail }

// The track stops where the stroke does, comes back to its own start, meets a switch that's already
// down, or meets the switch that it lays for one of its own junctions.
pub type Finish = anywhere | ring | at(Pose) | own_switch(junction: Size)

pub data Course {
  trail: Trail,
  // This is none if the track may start anywhere near the start of the trail.
  start: Pose? = none,
  finish: Finish = :anywhere,
  junctions: List<Junction> = [],
  // The points of the line as it was read, before its trail was trimmed or led from a switch.
  marks: List<Point> = [],
  // How many curves the lines after this one are likely to need.
  curves_to_save: F64 = 0.0,
  // Whether the very last joint may be eased too. A short course has few others.
  eases_last_joint: Bool = false,
}

// How far along the trail some track has got, and what its straying has cost. Costs are in square
// millimeters of distance from the trail, for each millimeter of track.
pub data Progress { index: Size = 0, cost: F64 = 0.0 }

// Goes on through these points, which are `step` apart. Returns none if one is too far off.
pub fn Course.follow(self, from: Progress, points: [Point], step: F64) -> Progress? {
  var progress = from
  last = @trail.size() - 1
  for point in points {
    var index = min(progress.index + 1, last)
    var nearest = point.squared_distance(@trail.points[index])
    for i in index + 1..min(index + look_ahead, last + 1) {
      distance = point.squared_distance(@trail.points[i])
      if distance < nearest {
        index = i
        nearest = distance
      }
    }

    if nearest > widest_stray * widest_stray { return none }

    // Cutting a corner costs as much as straying from the part that's skipped.
    skipped = max(F64(index - progress.index) * spacing - step - spacing, 0.0)
    cost = nearest * (step + skipped) + skipped * skipped * skipped / 3.0
    progress = Progress { index, cost: progress.cost + cost }
  }

  progress
}

// Whether a switch that's laid at this index could serve the junction.
pub fn Junction.is_near(self, index: Size) -> Bool { (Int(index) - @at).abs() <= switch_window }

// Where a switch's spare end would best lead into a branch. This gives the index on the branch, and
// how poor a match that is, as a distance.
pub fn lead_into(branch: Trail, spare: Pose) -> (Size, F64) {
  ahead = spare.ahead(80.0).at
  var best: (Size, F64) = (0, F64.infinity())
  for i in 0..min(branch_lead, branch.size()) {
    angle = turn_between(spare.heading, branch.heading_at(i))
    miss = ahead.distance(branch.points[i]).hypot(angle * 1.5).hypot(F64(i) * 4.0)
    if miss < best.1 { best = (i, miss) }
  }

  best
}

// Redraws the start of a branch, so that it comes out of a switch's spare end.
pub fn from_switch(branch: Trail, spare: Pose) -> Trail {
  (index, _) = lead_into(branch, spare)
  lead = [spare.at, spare.ahead(40.0).at]
  rest = branch.points[min(index + 2, branch.size() - 1)..]
  Trail.along(lead + rest) else panic("the lead alone is long enough for a trail")
}
