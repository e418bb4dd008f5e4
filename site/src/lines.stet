// Works out what a person meant by their strokes: which are loops, which carry on from others, and
// which branch off.
import ./geometry { Point, turn_between }
import ./joins { Join, is_adrift, leading_from }
import ./trail { Trail, spacing }

// An end that's this near to other track was meant to touch it.
const touching = 100.0

// Two strokes that are this near haven't the space for a track each.
pub const on_top = 45.0

// People aim less well at the place where they began.
const nearly_closed = 200.0

// These are numbers of points on a trail. A stroke may run on past its mark by `overshoot`, and no
// loop can be built that's shorter than `smallest_loop`.
const overshoot = 12
pub const smallest_loop = 26
const shortest_line = 6

// A ring has no ends. Any other line may start or finish at a switch, on the line whose index is
// given. It can finish on itself, as a reversing loop does.
pub data Line {
  trail: Trail,
  is_ring: Bool = false,
  starts_on: Size? = none,
  ends_on: Size? = none,
  // The strokes that it's made of, by their indexes, in order.
  strokes: List<Size> = [],
  // Whether it was drawn from or to other track, but can't be read as joined there.
  is_adrift: Bool = false,
}

// The other lines that it branches from, if this is its own index.
pub fn Line.hosts(self, index: Size) -> List<Size> {
  [@starts_on, @ends_on].filter_map(host => host).filter(host => host != index)
}

pub fn Line.shifted(self, way: Point) -> Line { Line { ..self, trail: @trail.shifted(way) } }

// Where it stops without a switch.
pub fn Line.dead_ends(self) -> List<Point> {
  ends = [(@starts_on, @trail.first()), (@ends_on, @trail.last())]
  ends.filter(end => not @is_ring and end.0 is none).map(end => end.1)
}

// Every line comes after those that it branches from. `kept` has the strokes whose track is kept.
pub fn read(strokes: [List<Point>], joins: [Join] = [], kept: [Size] = []) -> List<Line> {
  var rings = List<Line>(), open = List<Line>()
  for index, stroke in strokes {
    led = with_leads(stroke, joins.filter(join => join.stroke == index), rings, open)
    drawn = Trail.along(led)?.smoothed(3) else continue
    if retraces_any(drawn, rings) { continue }
    fresh = new_part(drawn, open) else continue
    whole = joined_to_others(Line { trail: fresh, strokes: [index] }, edit open, rings)
    (ring, rest) = split_free_ring(whole.trail, ties_of(whole, strokes, joins))
    if ring is some(trail) and not retraces_any(trail, rings) {
      rings.push(Line { trail, is_ring: true, strokes: whole.strokes })
    }

    if rest is some(trail) { open.push(Line { trail, strokes: whole.strokes }) }
  }

  var lines = rings
  while not open.is_empty() {
    next = open.find_where(line => not leans_on_any(line.trail, open))
      else first_of_circle(open, joins, kept)
    line = open.remove(next)
    if attach(line, lines, ties_of(line, strokes, joins)) is some(it) { lines.push(it) }
  }

  List.filled_by(lines.size, i => Line {
    ..lines[i],
    is_adrift: is_adrift(i, lines, strokes, joins),
  })
}

// Leads each end that has a join to its host's line, unless it's touching that already.
fn with_leads(stroke: [Point], joins: [Join], rings: [Line], open: [Line]) -> List<Point> {
  var path: List<Point> = stroke
  if joins.is_empty() { return path }
  earlier = rings + open
  for join in joins {
    outward = leading_from(join.end, path)
    trail = Trail.along(outward)?.smoothed(3) else continue
    (touched, _) = leave_host(trail, earlier.map(line => line.trail))
    if touched is some(i) and earlier[i].strokes.has(join.host) { continue }
    path = leading_from(join.end, [outward[0] + join.lead.point()] + outward)
  }

  path
}

// One of a line's joins. `tip` is where the stroke ends, and `place` is on its host's line.
data Tie { tip: Point, place: Point, is_to_itself: Bool }

fn ties_of(line: Line, strokes: [List<Point>], joins: [Join]) -> List<Tie> {
  joins.filter(join => line.strokes.has(join.stroke)).map(join => {
    (tip, place) = join.places(strokes)
    Tie { tip, place, is_to_itself: line.strokes.has(join.host) }
  })
}

// Where lines lean on each other, the one that's read first can't branch from the others. It's one
// that was only drawn near them, or else one whose wood is joined already, or else the newest.
fn first_of_circle(open: [Line], joins: [Join], kept: [Size]) -> Size {
  latest = open.map(line => {
    joins
      .filter(join => line.strokes.has(join.stroke) and not line.strokes.has(join.host))
      .filter(join => open.any(other => other.strokes.has(join.host)))
      .map(join => join.stroke)
      .max()
  })

  latest.find(none)
    else latest.find_where(it => it is some(stroke) and kept.has(stroke))
    else latest.find(latest.filter_map(it => it).max())
    else panic("the greatest of a list is in it")
}

// A ring has no ends to join, so a loop that begins or finishes on other track isn't one.
fn split_free_ring(trail: Trail, ties: [Tie]) -> (Trail?, Trail?) {
  (ring, rest) = split_ring(trail)
  ends: List<Point> = if rest is none { [trail.first(), trail.last()] } else { [trail.first()] }
  is_tied = ties.filter(tie => not tie.is_to_itself).any(tie => {
    ends.any(end => min(end.distance(tie.tip), end.distance(tie.place)) < on_top)
  })

  if is_tied { (none, trail) } else { (ring, rest) }
}

// Whether a stroke that starts here leaves a dead end, other than a reversing loop's.
pub fn leaves_plain_end(start: Point, all_lines: [Line]) -> Bool {
  all_lines
    .filter(line => line.ends_on is none)
    .any(line => line.dead_ends().any(end => end.distance(start) < touching))
}

fn retraces_any(trail: Trail, hosts: [Line]) -> Bool {
  hosts.any(host => retraced_size(trail.points, host.trail) == trail.size())
}

// Cuts off the part of a trail that only goes over the end of an open one, so that the rest can
// carry that on or branch from it. Returns none if all of it goes over one.
fn new_part(take drawn: Trail, open: [Line]) -> Trail? {
  var rest = drawn
  for line in open {
    host = line.trail
    for _ in ["its start", "its finish"] {
      size = retraced_size(rest.points, host)
      if size == rest.size() { return none }
      is_over_end = rest.points[..size].any(point => {
        min(point.distance(host.first()), point.distance(host.last())) < touching
      })

      // Three of the points are kept, so that it still touches its host.
      if is_over_end and size >= shortest_line { rest = try rest.from(size - 3) }
      rest = rest.reversed()
    }
  }

  rest
}

// How many of the first of these points go over `host`. A hand wobbles, so it's enough that most of
// them are on top of it, if the others stay in touch and don't run off its end.
pub fn retraced_size(points: [Point], host: Trail) -> Size {
  has_ends = host.first() != host.last()
  var over = 0
  var size: Size = 0
  for i, point in points {
    nearest = host.nearest(point)
    gap = host.points[nearest].distance(point)
    if gap < on_top {
      over += 1
      if 2 * over > i { size = i + 1 }
    } else {
      is_off_end = has_ends and size > 0 and (nearest == 0 or nearest == host.size() - 1)
      if gap >= touching or is_off_end { return size }
    }
  }

  if 2 * over > points.size { points.size } else { size }
}

// Takes from `open` the lines that this one carries on from, and makes one line of them all.
fn joined_to_others(take drawn: Line, edit open: List<Line>, rings: [Line]) -> Line {
  var whole = drawn
  for _ in ["its start", "its finish"] {
    meeting = whole.trail.first()
    near = List.filled_by(open.size, i => i).filter(i => open[i].trail.distance(meeting) < touching)

    // Where a third line passes, the two strokes are more likely to be branches from it.
    if near is [only] and rings.all(ring => ring.trail.distance(meeting) >= touching) {
      if carried_on(open[only].trail, whole.trail) is some(longer) {
        strokes = (open.remove(only).strokes + whole.strokes).sorted()
        whole = Line { trail: longer.reversed(), strokes }
        continue
      }
    }

    whole.trail = whole.trail.reversed()
  }

  whole
}

// Joins `next` to the end of `earlier` at which it starts, if there is one.
fn carried_on(earlier: Trail, next: Trail) -> Trail? {
  lead = if earlier.last().distance(next.first()) < earlier.first().distance(next.first()) {
    earlier
  } else {
    earlier.reversed()
  }

  if lead.last().distance(next.first()) >= touching or runs_back_beside(next, lead) { return none }
  (from, to) = closest_ends(next, lead, 4)
  Trail.along(lead.points[..to + 1] + next.points[from..])
}

// Whether a trail that starts at the finish of `lead` is still beside it, some way back.
fn runs_back_beside(next: Trail, lead: Trail) -> Bool {
  min(next.size(), lead.size()) > overshoot
    and next.points[overshoot].distance(lead.points[lead.size() - 1 - overshoot]) < touching
}

// The nearest pair of points, among the first few of one trail and the last few of another.
fn closest_ends(head: Trail, tail: Trail, few: Size) -> (Size, Size) {
  var best: (Size, Size) = (0, tail.size() - 1)
  for i in 0..min(few, head.size() / 4) {
    for j in tail.size() - min(few, tail.size() / 4)..tail.size() {
      gap = head.points[i].distance(tail.points[j])
      if gap < head.points[best.0].distance(tail.points[best.1]) { best = (i, j) }
    }
  }

  best
}

// If a trail comes back to its start, this gives the ring that it made, and what was drawn after.
pub fn split_ring(trail: Trail) -> (Trail?, Trail?) {
  (from, to) = find_ring(trail) else return (none, trail)
  ring = Trail.along(trail.points[from..=to] + [trail.points[from]]) else return (none, trail)
  rest = if trail.size() - to > overshoot { trail.from(to) } else { none }
  (Trail { points: ring.points[..ring.size() - 1] + [ring.first()] }, rest)
}

fn find_ring(trail: Trail) -> (Size, Size)? {
  if trail.size() < smallest_loop { return none }

  // A figure of eight may cross its start halfway, but only a full lap passes it the same way.
  lap = return_to_start(trail, widest_angle: 40.0)
  if lap is some(index) and trail.size() - index > overshoot { return (0, index) }

  (from, to) = closest_ends(trail, trail, overshoot)
  gap = trail.points[from].distance(trail.points[to])
  if gap < min(nearly_closed, trail.length() / 8.0) { return (from, to) }

  (0, try return_to_start(trail, widest_angle: 180.0))
}

// Where a trail first passes its own start, at no more than this angle to the way that it set out.
fn return_to_start(trail: Trail, widest_angle: F64) -> Size? {
  for i in smallest_loop..trail.size() {
    gap = trail.points[i].distance(trail.first())
    is_nearest = i + 1 == trail.size() or trail.points[i + 1].distance(trail.first()) >= gap
    angle = turn_between(trail.heading_at(0), trail.heading_at(i)).abs()
    if gap < touching and is_nearest and angle <= widest_angle { return i }
  }

  none
}

fn leans_on_any(trail: Trail, others: [Line]) -> Bool {
  others.any(line => {
    other = line.trail
    other != trail
      and (contact(trail, other) is not none or contact(trail.reversed(), other) is not none)
  })
}

// If a trail starts on `host`, this gives the index of the point at which it leaves.
fn contact(trail: Trail, host: Trail) -> Size? {
  crossing = trail.points[..min(overshoot - 4, trail.size() / 3)].find_where(
    point => host.distance(point) < 20.0
  )
  if crossing is none and host.distance(trail.first()) >= touching { return none }

  // A stroke may be drawn along its host for a while before it turns off.
  var leaves = crossing else 0
  while leaves < trail.size() and host.distance(trail.points[leaves]) < on_top { leaves += 1 }
  leaves
}

// Finds the line that a trail starts on, and cuts off the part that lies over that line. A lead is
// cut off too, so that the branch starts at the wood that it was drawn from.
fn leave_host(trail: Trail, hosts: [Trail], ties: [Tie] = []) -> (Size?, Trail?) {
  lead = ties.first_where(tie => tie.place.distance(trail.first()) < on_top).map(tie => {
    Size((tie.tip.distance(tie.place) / spacing).to_int_clamped(0, trail.size()))
  })

  by_distance = List.filled_by(hosts.size, i => i).sorted_by(i => hosts[i].distance(trail.first()))
  for i in by_distance {
    if contact(trail, hosts[i]) is some(leaves) { return (i, trail.from(max(leaves, lead else 0))) }
  }

  (none, trail)
}

// Returns none for a stroke that's too short to build, or that only retraces another.
fn attach(drawn: Line, lines: [Line], ties: [Tie]) -> Line? {
  var hosts = lines.map(line => line.trail)
  (starts_on, some(started)) = leave_host(drawn.trail, hosts, ties: ties) else return none
  if stem_of(started) is some(stem) { hosts.push(stem) }
  (ends_on, some(backward)) = leave_host(started.reversed(), hosts, ties: ties) else return none
  if backward.size() < shortest_line { return none }

  // Track is laid outward from a switch, so a branch that was drawn inward is turned round.
  if starts_on is none and ends_on is some(host) and host < lines.size {
    Line { trail: backward, starts_on: host, strokes: drawn.strokes }
  } else {
    Line { trail: backward.reversed(), starts_on, ends_on, strokes: drawn.strokes }
  }
}

// The part of a trail that its own finish could join. A finish that only doubles back makes no
// loop, and cutting off all that lies over the stem would leave nothing.
fn stem_of(trail: Trail) -> Trail? {
  stem = try trail.reversed().from(smallest_loop)
  if contact(trail.reversed(), stem) is some(leaves) and leaves >= smallest_loop {
    none
  } else {
    stem
  }
}
