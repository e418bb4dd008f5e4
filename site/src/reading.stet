// Works out what a person meant by their strokes: which are loops, which carry on from others, and
// which branch off.
import ./branches { in_branching_order }
import ./carrying_on { merged_with_others }
import ./geometry { Point }
import ./joins { is_joined_at, with_leads }
import ./lines { Line }
import ./retracing { only_goes_over, without_overlaps }
import ./rings { split_ring }
import ./scribble { Scribble }
import ./trail { Trail }

// Every line comes after those that it branches from. Rounding depends on where a stroke is, and
// mustn't make a move change how it's read.
pub fn read(scribble: Scribble) -> List<Line> { scribble.moved(read_in_place(scribble.unmoved())) }

// Reads the strokes right where they are.
pub fn read_in_place(scribble: Scribble) -> List<Line> {
  var rings = List<Line>(), open = List<Line>()
  for index in 0..scribble.strokes.size { read_stroke(index, scribble, edit rings, edit open) }
  in_branching_order(rings, open, scribble)
}

// Adds what a stroke makes of the lines so far: a ring, an open line, both or neither.
fn read_stroke(index: Size, scribble: Scribble, edit rings: List<Line>, edit open: List<Line>) {
  led = with_leads(index, scribble.strokes, scribble.joins, rings, open)
  drawn = Trail.of_stroke(led) else return
  if only_goes_over(drawn, rings) { return }
  fresh = without_overlaps(drawn, open) else return
  whole = merged_with_others(Line { trail: fresh, strokes: [index] }, edit open, rings)
  (ring, rest) = split_free_ring(whole, scribble)
  if ring is some(trail) and not only_goes_over(trail, rings) {
    rings.push(Line { trail, is_ring: true, strokes: whole.strokes })
  }

  if rest is some(trail) { open.push(Line { trail, strokes: whole.strokes }) }
}

// A ring has no ends to join, so a loop that begins or finishes on other track isn't one.
fn split_free_ring(line: Line, scribble: Scribble) -> (Trail?, Trail?) {
  trail = line.trail
  (ring, rest) = split_ring(trail)
  ends: List<Point> = if rest is none { [trail.first(), trail.last()] } else { [trail.first()] }
  is_joined = ends.any(end => is_joined_at(end, line, scribble.strokes, scribble.joins))
  if is_joined { (none, trail) } else { (ring, rest) }
}
