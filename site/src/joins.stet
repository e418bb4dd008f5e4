// The ends of strokes that were put on the track. Wood can lie well away from its stroke, and is
// fitted afresh after each change, so what an end was put on is noted as it's drawn. The rules for
// making a join come first here, and then those for reading strokes that have them.
import json { Json }
import ./geometry { Point }
import ./lines { Line, first_contact, on_top }
import ./pieces { End, Kind, Piece, track_width }
import ./railway { Railway }
import ./sliding { Shift }
import ./trail { Trail, spacing }

// These are in millimeters. An end that's just off the edge of something was aimed at it.
const near_miss = 10.0
pub const mark_radius = 48.0

// One end of a stroke is joined to an earlier stroke, its host. Both are given by their indexes.
// `lead` is the way from that end to the host's line, which a move doesn't change.
pub data Join { stroke: Size, end: End, host: Size, lead: Shift }
pub Join is Json

// The end of a path that's at its entry or its exit.
fn end_of(path: [Point], end: End) -> Point {
  if end == :entry { path[0] } else { path[path.size - 1] }
}

// Where the stroke ends.
fn Join.tip(self, strokes: [List<Point>]) -> Point { end_of(strokes[@stroke], @end) }

// Where on its host's line that counts as being.
fn Join.place(self, strokes: [List<Point>]) -> Point { @tip(strokes) + @lead.point() }

fn Join.is_at(self, point: Point, strokes: [List<Point>]) -> Bool {
  min(point.distance(@tip(strokes)), point.distance(@place(strokes))) < on_top
}

fn Join.is_from(self, line: Line) -> Bool { line.strokes.has(@stroke) }

fn Join.is_to(self, line: Line) -> Bool { line.strokes.has(@host) }

// Whether it goes from a line to some other one.
fn Join.leaves(self, line: Line) -> Bool { @is_from(line) and not @is_to(line) }

// The joins for a path that's to be added to these strokes, which are read as these lines.
pub fn joins_for(
  path: [Point],
  strokes: [List<Point>],
  all_lines: [Line],
  shown: Railway?,
) -> List<Join> {
  [End.entry, :exit].filter_map(end => {
    tip = end_of(path, end)
    aim = (if shown is some(built) { aimed_at(tip, built) } else { none }) else tip

    // The track stays in sight until there's a newer plan, so its line may be gone.
    line = try all_lines.min_by(it => it.trail.distance(aim))
    if line.trail.distance(aim) >= on_top { return none }
    host = try line.strokes.min_by(i => Trail.along(strokes[i])?.distance(aim) else F64.infinity())
    Join { stroke: strokes.size, end, host, lead: Shift.near(aim - tip) }
  })
}

// If there's wood or a dead end's mark at a point, this gives the place on its line.
fn aimed_at(point: Point, built: Railway) -> Point? {
  marked = built.dead_ends.filter(end => {
    radius = if end.berth == :turntable { Kind.turntable.length / 2.0 } else { mark_radius }
    end.center().distance(point) <= radius + near_miss
  })

  if marked.min_by(end => end.center().distance(point)) is some(end) { return end.drawn }
  distances = built.stretches.map(it => {
    distance_to(built.layout.pieces[it.first..it.first + it.size], point)
  })

  nearest = try distances.min()
  if nearest > track_width / 2.0 + near_miss { return none }
  built.drawn[try distances.find(nearest)].min_by(place => place.distance(point))
}

// How far a point is from the center line of these pieces, to within a few millimeters.
fn distance_to(pieces: [Piece], point: Point) -> F64 {
  posts = pieces.flat_map(piece => piece.rails()).flat_map(rail => {
    List.filled_by(41, i => rail.pose_at(rail.length * F64(i) / 40.0).at)
  })

  posts.map(post => post.distance(point)).min() else F64.infinity()
}

// The joins among just the strokes that have these indexes, once those are numbered afresh.
pub fn among(indexes: [Size], joins: [Join]) -> List<Join> {
  joins.filter_map(join => {
    Join { ..join, stroke: try indexes.find(join.stroke), host: try indexes.find(join.host) }
  })
}

// A stroke with each end that has a join led to its host's line, unless it's touching that already.
// `rings` and `open` are what the strokes before it have been read as.
pub fn with_leads(
  stroke: Size,
  strokes: [List<Point>],
  joins: [Join],
  rings: [Line],
  open: [Line],
) -> List<Point> {
  var path = copy strokes[stroke]
  own = joins.filter(join => join.stroke == stroke)
  if own.is_empty() { return path }
  earlier = rings + open
  for join in own {
    outward = leading_from(join.end, path)
    trail = Trail.of_stroke(outward) else continue
    touched = first_contact(trail, earlier.map(line => line.trail))
    if touched is some((i, _)) and join.is_to(earlier[i]) { continue }
    path = leading_from(join.end, [outward[0] + join.lead.point()] + outward)
  }

  path
}

// A stroke as it runs away from one of its ends.
fn leading_from(end: End, path: [Point]) -> List<Point> {
  if end == :entry { path } else { path.reversed() }
}

// How many points of a line's trail are only a lead, at the end that's here.
pub fn lead_size(end: Point, line: Line, strokes: [List<Point>], joins: [Join]) -> Size {
  join = joins.first_where(it => it.is_from(line) and it.place(strokes).distance(end) < on_top)
    else return 0
  length = join.tip(strokes).distance(join.place(strokes))
  Size((length / spacing).to_int_clamped(0, line.trail.size()))
}

// Whether a line is joined to another at the end that's here.
pub fn is_joined_at(end: Point, line: Line, strokes: [List<Point>], joins: [Join]) -> Bool {
  joins.any(join => join.leaves(line) and join.is_at(end, strokes))
}

// Where lines lean on each other, the one that's read first can't branch from the others. It's one
// that was only drawn near them, or else one whose wood is joined already, or else the newest.
pub fn first_of_circle(open: [Line], joins: [Join], kept_strokes: [Size]) -> Size {
  latest = open.map(line => {
    joins
      .filter(join => join.leaves(line) and open.any(other => join.is_to(other)))
      .map(join => join.stroke)
      .max()
  })

  latest.find(none)
    else latest.find_where(it => it is some(stroke) and kept_strokes.has(stroke))
    else latest.find(latest.filter_map(it => it).max())
    else panic("the greatest of a list is in it")
}

// Whether a line has been read without one of its joins: it has a dead end there, or nothing leads
// from it to the host.
pub fn is_adrift(index: Size, all_lines: [Line], strokes: [List<Point>], joins: [Join]) -> Bool {
  line = all_lines[index]
  reached = reached_from(index, all_lines)
  joins.filter(join => join.is_from(line) and all_lines.any(it => join.is_to(it))).any(join => {
    line.dead_ends().any(end => join.is_at(end, strokes))
      or not reached.any(i => join.is_to(all_lines[i]))
  })
}

// The lines that switches connect to this one, and itself.
fn reached_from(start: Size, all_lines: [Line]) -> List<Size> {
  var reached: List<Size> = [start]
  var done = 0
  while done < reached.size {
    from = reached[done]
    for i, line in all_lines {
      are_joined = line.hosts(i).has(from) or all_lines[from].hosts(from).has(i)
      if are_joined and not reached.has(i) { reached.push(i) }
    }

    done += 1
  }

  reached
}
