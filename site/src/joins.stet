// The ends of strokes that were put on the track. Wood can lie well away from its stroke, and is
// fitted afresh after each change, so what an end was put on is noted as it's drawn.
import json { Json }
import ./geometry { Point }
import ./lines { Line, on_top }
import ./pieces { End, Kind, Piece, track_width }
import ./railway { Railway }
import ./sliding { Shift }
import ./trail { Trail }

// These are in millimeters. An end that's just off the edge of something was aimed at it.
const near_miss = 10.0
pub const mark_radius = 48.0

// One end of a stroke is joined to an earlier stroke, its host. Both are given by their indexes.
// `lead` is the way from that end to the host's line, which a move doesn't change.
pub data Join { stroke: Size, end: End, host: Size, lead: Shift }
pub Join is Json

// A stroke as it runs away from one of its ends.
pub fn leading_from(end: End, path: [Point]) -> List<Point> {
  if end == :entry { path } else { path.reversed() }
}

// Where the stroke ends, and where on its host's line that counts as being.
pub fn Join.places(self, strokes: [List<Point>]) -> (Point, Point) {
  tip = leading_from(@end, strokes[@stroke])[0]
  (tip, tip + @lead.point())
}

// The joins for a path that's to be added to these strokes, which are read as these lines.
pub fn joins_for(
  path: [Point],
  strokes: [List<Point>],
  all_lines: [Line],
  shown: Railway?,
) -> List<Join> {
  [End.entry, :exit].filter_map(end => {
    tip = leading_from(end, path)[0]
    aim = (if shown is some(built) { aimed_at(tip, built) } else { none }) else tip

    // The track stays in sight until there's a newer plan, so its line may be gone.
    line = try all_lines.min_by(it => it.trail.distance(aim))
    if line.trail.distance(aim) >= on_top { return none }
    host = try line.strokes.min_by(i => Trail.along(strokes[i])?.distance(aim) else F64.infinity())
    Join { stroke: strokes.size, end, host, lead: Shift.near(aim - tip) }
  })
}

// If there's wood or a dead end's mark at a point, this gives the place on its line.
fn aimed_at(point: Point, built: Railway) -> Point? {
  marked = built.dead_ends.filter(end => {
    radius = if end.berth == :turntable { Kind.turntable.length / 2.0 } else { mark_radius }
    end.center().distance(point) <= radius + near_miss
  })

  if marked.min_by(end => end.center().distance(point)) is some(end) { return end.drawn }
  distances = built.stretches.map(it => {
    distance_to(built.layout.pieces[it.first..it.first + it.size], point)
  })

  nearest = try distances.min()
  if nearest > track_width / 2.0 + near_miss { return none }
  built.drawn[try distances.find(nearest)].min_by(place => place.distance(point))
}

// How far a point is from the center line of these pieces, to within a few millimeters.
fn distance_to(pieces: [Piece], point: Point) -> F64 {
  posts = pieces.flat_map(piece => piece.rails()).flat_map(rail => {
    List.filled_by(41, i => rail.pose_at(rail.length * F64(i) / 40.0).at)
  })

  posts.map(post => post.distance(point)).min() else F64.infinity()
}

// The joins among just the strokes that have these indexes, once those are numbered afresh.
pub fn among(indexes: [Size], joins: [Join]) -> List<Join> {
  joins.filter_map(join => {
    Join { ..join, stroke: try indexes.find(join.stroke), host: try indexes.find(join.host) }
  })
}

// Whether a line has been read without one of its joins: it has a dead end there, or nothing leads
// from it to the host.
pub fn is_adrift(index: Size, all_lines: [Line], strokes: [List<Point>], joins: [Join]) -> Bool {
  line = all_lines[index]
  reached = reached_from(index, all_lines)
  joins
    .filter(
      join => line.strokes.has(join.stroke) and all_lines.any(it => it.strokes.has(join.host))
    )
    .any(join => {
      (tip, place) = join.places(strokes)
      line.dead_ends().any(end => min(end.distance(tip), end.distance(place)) < on_top)
        or not reached.any(i => all_lines[i].strokes.has(join.host))
    })
}

// The lines that switches connect to this one, and itself.
fn reached_from(start: Size, all_lines: [Line]) -> List<Size> {
  var reached: List<Size> = [start]
  var done = 0
  while done < reached.size {
    from = reached[done]
    for i, line in all_lines {
      are_joined = line.hosts(i).has(from) or all_lines[from].hosts(from).has(i)
      if are_joined and not reached.has(i) { reached.push(i) }
    }

    done += 1
  }

  reached
}
