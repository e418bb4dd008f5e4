// Works out what a person meant by their strokes: which are loops, which carry on from others, and
// which branch off.
import ./branches { in_branching_order }
import ./carrying_on { merged_with_others }
import ./geometry { Point }
import ./joins { Join, is_adrift, is_joined_at, with_leads }
import ./lines { Line }
import ./retracing { only_goes_over, without_overlaps }
import ./rings { split_ring }
import ./trail { Trail }

// Every line comes after those that it branches from. `kept` has the strokes whose track is kept.
pub fn read(strokes: [List<Point>], joins: [Join] = [], kept: [Size] = []) -> List<Line> {
  var rings = List<Line>(), open = List<Line>()
  for index in 0..strokes.size { read_stroke(index, strokes, joins, edit rings, edit open) }
  all_lines = in_branching_order(rings, open, strokes, joins, kept)
  List.filled_by(all_lines.size, i => Line {
    ..all_lines[i],
    is_adrift: is_adrift(i, all_lines, strokes, joins),
  })
}

// Adds what a stroke makes of the lines so far: a ring, an open line, both or neither.
fn read_stroke(
  index: Size,
  strokes: [List<Point>],
  joins: [Join],
  edit rings: List<Line>,
  edit open: List<Line>,
) {
  drawn = Trail.of_stroke(with_leads(index, strokes, joins, rings, open)) else return
  if only_goes_over(drawn, rings) { return }
  fresh = without_overlaps(drawn, open) else return
  whole = merged_with_others(Line { trail: fresh, strokes: [index] }, edit open, rings)
  (ring, rest) = split_free_ring(whole, strokes, joins)
  if ring is some(trail) and not only_goes_over(trail, rings) {
    rings.push(Line { trail, is_ring: true, strokes: whole.strokes })
  }

  if rest is some(trail) { open.push(Line { trail, strokes: whole.strokes }) }
}

// A ring has no ends to join, so a loop that begins or finishes on other track isn't one.
fn split_free_ring(line: Line, strokes: [List<Point>], joins: [Join]) -> (Trail?, Trail?) {
  trail = line.trail
  (ring, rest) = split_ring(trail)
  ends: List<Point> = if rest is none { [trail.first(), trail.last()] } else { [trail.first()] }
  if ends.any(end => is_joined_at(end, line, strokes, joins)) {
    (none, trail)
  } else {
    (ring, rest)
  }
}
