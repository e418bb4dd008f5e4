// Works out what a person meant by their strokes: which are loops, which carry on from others, and
// which branch off.
import ./geometry { Point }
import ./joins { Join, is_adrift, leading_from }
import ./lines { Line, closest_ends, on_top, overshoot, shortest_line, smallest_loop, touching }
import ./retracing { only_goes_over, without_overlaps }
import ./rings { split_ring }
import ./trail { Trail, spacing }

// Every line comes after those that it branches from. `kept` has the strokes whose track is kept.
pub fn read(strokes: [List<Point>], joins: [Join] = [], kept: [Size] = []) -> List<Line> {
  var rings = List<Line>(), open = List<Line>()
  for index, stroke in strokes {
    led = with_leads(stroke, joins.filter(join => join.stroke == index), rings, open)
    drawn = Trail.along(led)?.smoothed(3) else continue
    if only_goes_over(drawn, rings) { continue }
    fresh = without_overlaps(drawn, open) else continue
    whole = joined_to_others(Line { trail: fresh, strokes: [index] }, edit open, rings)
    (ring, rest) = split_free_ring(whole.trail, ties_of(whole, strokes, joins))
    if ring is some(trail) and not only_goes_over(trail, rings) {
      rings.push(Line { trail, is_ring: true, strokes: whole.strokes })
    }

    if rest is some(trail) { open.push(Line { trail, strokes: whole.strokes }) }
  }

  var lines = rings
  while not open.is_empty() {
    next = open.find_where(line => not leans_on_any(line.trail, open))
      else first_of_circle(open, joins, kept)
    line = open.remove(next)
    if attach(line, lines, ties_of(line, strokes, joins)) is some(it) { lines.push(it) }
  }

  List.filled_by(lines.size, i => Line {
    ..lines[i],
    is_adrift: is_adrift(i, lines, strokes, joins),
  })
}

// Leads each end that has a join to its host's line, unless it's touching that already.
fn with_leads(stroke: [Point], joins: [Join], rings: [Line], open: [Line]) -> List<Point> {
  var path: List<Point> = stroke
  if joins.is_empty() { return path }
  earlier = rings + open
  for join in joins {
    outward = leading_from(join.end, path)
    trail = Trail.along(outward)?.smoothed(3) else continue
    (touched, _) = leave_host(trail, earlier.map(line => line.trail))
    if touched is some(i) and earlier[i].strokes.has(join.host) { continue }
    path = leading_from(join.end, [outward[0] + join.lead.point()] + outward)
  }

  path
}

// One of a line's joins. `tip` is where the stroke ends, and `place` is on its host's line.
data Tie { tip: Point, place: Point, is_to_itself: Bool }

fn ties_of(line: Line, strokes: [List<Point>], joins: [Join]) -> List<Tie> {
  joins.filter(join => line.strokes.has(join.stroke)).map(join => {
    (tip, place) = join.places(strokes)
    Tie { tip, place, is_to_itself: line.strokes.has(join.host) }
  })
}

// Where lines lean on each other, the one that's read first can't branch from the others. It's one
// that was only drawn near them, or else one whose wood is joined already, or else the newest.
fn first_of_circle(open: [Line], joins: [Join], kept: [Size]) -> Size {
  latest = open.map(line => {
    joins
      .filter(join => line.strokes.has(join.stroke) and not line.strokes.has(join.host))
      .filter(join => open.any(other => other.strokes.has(join.host)))
      .map(join => join.stroke)
      .max()
  })

  latest.find(none)
    else latest.find_where(it => it is some(stroke) and kept.has(stroke))
    else latest.find(latest.filter_map(it => it).max())
    else panic("the greatest of a list is in it")
}

// A ring has no ends to join, so a loop that begins or finishes on other track isn't one.
fn split_free_ring(trail: Trail, ties: [Tie]) -> (Trail?, Trail?) {
  (ring, rest) = split_ring(trail)
  ends: List<Point> = if rest is none { [trail.first(), trail.last()] } else { [trail.first()] }
  is_tied = ties.filter(tie => not tie.is_to_itself).any(tie => {
    ends.any(end => min(end.distance(tie.tip), end.distance(tie.place)) < on_top)
  })

  if is_tied { (none, trail) } else { (ring, rest) }
}

// Takes from `open` the lines that this one carries on from, and makes one line of them all.
fn joined_to_others(take drawn: Line, edit open: List<Line>, rings: [Line]) -> Line {
  var whole = drawn
  for _ in ["its start", "its finish"] {
    meeting = whole.trail.first()
    near = List.filled_by(open.size, i => i).filter(i => open[i].trail.distance(meeting) < touching)

    // Where a third line passes, the two strokes are more likely to be branches from it.
    if near is [only] and rings.all(ring => ring.trail.distance(meeting) >= touching) {
      if carried_on(open[only].trail, whole.trail) is some(longer) {
        strokes = (open.remove(only).strokes + whole.strokes).sorted()
        whole = Line { trail: longer.reversed(), strokes }
        continue
      }
    }

    whole.trail = whole.trail.reversed()
  }

  whole
}

// Joins `next` to the end of `earlier` at which it starts, if there is one.
fn carried_on(earlier: Trail, next: Trail) -> Trail? {
  lead = if earlier.last().distance(next.first()) < earlier.first().distance(next.first()) {
    earlier
  } else {
    earlier.reversed()
  }

  if lead.last().distance(next.first()) >= touching or runs_back_beside(next, lead) { return none }
  (from, to) = closest_ends(next, lead, 4)
  Trail.along(lead.points[..to + 1] + next.points[from..])
}

// Whether a trail that starts at the finish of `lead` is still beside it, some way back.
fn runs_back_beside(next: Trail, lead: Trail) -> Bool {
  min(next.size(), lead.size()) > overshoot
    and next.points[overshoot].distance(lead.points[lead.size() - 1 - overshoot]) < touching
}

fn leans_on_any(trail: Trail, others: [Line]) -> Bool {
  others.any(line => {
    other = line.trail
    other != trail
      and (contact(trail, other) is not none or contact(trail.reversed(), other) is not none)
  })
}

// If a trail starts on `host`, this gives the index of the point at which it leaves.
fn contact(trail: Trail, host: Trail) -> Size? {
  crossing = trail.points[..min(overshoot - 4, trail.size() / 3)].find_where(
    point => host.distance(point) < 20.0
  )
  if crossing is none and host.distance(trail.first()) >= touching { return none }

  // A stroke may be drawn along its host for a while before it turns off.
  var leaves = crossing else 0
  while leaves < trail.size() and host.distance(trail.points[leaves]) < on_top { leaves += 1 }
  leaves
}

// Finds the line that a trail starts on, and cuts off the part that lies over that line. A lead is
// cut off too, so that the branch starts at the wood that it was drawn from.
fn leave_host(trail: Trail, hosts: [Trail], ties: [Tie] = []) -> (Size?, Trail?) {
  lead = ties.first_where(tie => tie.place.distance(trail.first()) < on_top).map(tie => {
    Size((tie.tip.distance(tie.place) / spacing).to_int_clamped(0, trail.size()))
  })

  by_distance = List.filled_by(hosts.size, i => i).sorted_by(i => hosts[i].distance(trail.first()))
  for i in by_distance {
    if contact(trail, hosts[i]) is some(leaves) { return (i, trail.from(max(leaves, lead else 0))) }
  }

  (none, trail)
}

// Returns none for a stroke that's too short to build, or that only retraces another.
fn attach(drawn: Line, lines: [Line], ties: [Tie]) -> Line? {
  var hosts = lines.map(line => line.trail)
  (starts_on, some(started)) = leave_host(drawn.trail, hosts, ties: ties) else return none
  if stem_of(started) is some(stem) { hosts.push(stem) }
  (ends_on, some(backward)) = leave_host(started.reversed(), hosts, ties: ties) else return none
  if backward.size() < shortest_line { return none }

  // Track is laid outward from a switch, so a branch that was drawn inward is turned round.
  if starts_on is none and ends_on is some(host) and host < lines.size {
    Line { trail: backward, starts_on: host, strokes: drawn.strokes }
  } else {
    Line { trail: backward.reversed(), starts_on, ends_on, strokes: drawn.strokes }
  }
}

// The part of a trail that its own finish could join. A finish that only doubles back makes no
// loop, and cutting off all that lies over the stem would leave nothing.
fn stem_of(trail: Trail) -> Trail? {
  stem = try trail.reversed().from(smallest_loop)
  if contact(trail.reversed(), stem) is some(leaves) and leaves >= smallest_loop {
    none
  } else {
    stem
  }
}
