// The dead ends of a line as they were drawn, which may be where no track can go.
import ./geometry { Point, Pose }
import ./lines { Line }
import ./pieces { End, Piece, track_width }
import ./room { Room }
import ./starts { nudged }
import ./trail { Trail, spacing }

// A line still counts as laid with this many millimeters of a dead end out of reach.
const most_out_of_reach = 300

// One dead end is known by its stroke's tip, by the end of its line's trail, and by the spots that
// were saved for it. Spacing and rounding keep those a little apart, but not by this many
// millimeters.
pub const end_drift = 50.0

pub fn is_same_end(a: Point, b: Point) -> Bool { a.distance(b) <= end_drift }

pub type Obstacle = furniture | wall

// `end` says if it's at the line's start or its finish, and `pose` faces out of the line. It has
// `obstacles` only if too much of it is on furniture or off the floor.
pub data DrawnEnd {
  end: End,
  pose: Pose,
  obstacles: List<Obstacle> = [],
  kept_turntable: Piece? = none,
}

pub fn drawn_ends(line: Line, strokes: [List<Point>], room: Room) -> List<DrawnEnd> {
  var ends = List<DrawnEnd>()
  if line.is_ring { return ends }
  if line.starts_on is none { ends.push(drawn_end(:entry, line.trail, strokes, room)) }
  if line.ends_on is none {
    ends.push(drawn_end(:exit, line.trail.reversed(), strokes, room))
  }

  ends
}

// The trail leads away from the end.
fn drawn_end(end: End, trail: Trail, strokes: [List<Point>], room: Room) -> DrawnEnd {
  tip = tip_near(trail.first(), strokes)

  // This goes on past a crack between two obstacles, since track can't lie there.
  clear = nudged(trail, room).points.find_where(point => room.has_space(point, track_width / 2.0))
  hits = each_millimeter([tip] + trail.points[..=(clear else trail.size() - 1)])
    .filter_map(point => obstacle_at(point, room))

  DrawnEnd {
    end,
    pose: Pose { at: tip, heading: trail.heading_at(0) }.reversed(),
    obstacles: Obstacle.all.filter(
      obstacle => hits.size > most_out_of_reach and hits.has(obstacle)
    ),
  }
}

// Whether furniture lies across a line, or leaves it only a crack. What only covers a dead end
// doesn't count, unless some of the line shows beyond it.
pub fn is_cut_by_furniture(line: Line, room: Room) -> Bool {
  shows = line.trail.points.map(point => room.furniture.all(block => block.distance(point) > 0.0))
  first = if line.is_ring or line.starts_on is not none { 0 } else { shows.find(true) else 0 }
  last = if line.is_ring or line.ends_on is not none {
    none
  } else {
    shows.find_last_where(it => it)
  }

  nudged(line.trail, room).points[first..=(last else shows.size - 1)].any(point => {
    room.furniture.any(block => block.distance(point) < track_width / 2.0)
  })
}

// A trail has evenly spaced points, so it may stop just short of where its stroke does.
fn tip_near(point: Point, strokes: [List<Point>]) -> Point {
  tips = strokes.flat_map(stroke => [stroke.first(), stroke.last()].filter_map(tip => tip))
  tips.filter(tip => tip.distance(point) <= spacing).min_by(tip => tip.distance(point)) else point
}

// The middle of each millimeter of a path.
fn each_millimeter(path: [Point]) -> List<Point> {
  var points = List<Point>(), along = 0.5
  for i in 1..path.size {
    length = path[i - 1].distance(path[i])
    while along < length {
      points.push(path[i - 1] + (path[i] - path[i - 1]) * (along / length))
      along += 1.0
    }

    along -= length
  }

  points
}

fn obstacle_at(point: Point, room: Room) -> Obstacle? {
  if not room.is_floor(point) { return :wall }
  if room.is_bare_floor(point) { none } else { :furniture }
}
