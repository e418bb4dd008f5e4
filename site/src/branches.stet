// Finds the lines that each open line starts and finishes on.
import ./joins { first_of_circle, lead_size }
import ./lines { Line, contact, first_contact, shortest_line, smallest_loop }
import ./scribble { Scribble }
import ./trail { Trail }

// Puts the open lines after the rings, each after those that it branches from.
pub fn in_branching_order(
  take rings: List<Line>,
  take open: List<Line>,
  scribble: Scribble,
) -> List<Line> {
  var all_lines = rings, waiting = open
  while not waiting.is_empty() {
    next = waiting.find_where(line => not leans_on_any(line.trail, waiting))
      else first_of_circle(waiting, scribble.joins, scribble.kept_strokes)
    if attach(waiting.remove(next), all_lines, scribble) is some(line) { all_lines.push(line) }
  }

  all_lines
}

fn leans_on_any(trail: Trail, others: [Line]) -> Bool {
  others.any(line => {
    other = line.trail
    other != trail
      and (contact(trail, other) is not none or contact(trail.reversed(), other) is not none)
  })
}

// Returns none for a stroke that's too short to build, or that only retraces another.
fn attach(drawn: Line, earlier: [Line], scribble: Scribble) -> Line? {
  Scribble { strokes, joins, .. } = scribble
  var hosts = earlier.map(line => line.trail)
  first_lead = lead_size(drawn.trail.first(), drawn, strokes, joins)
  (starts_on, some(started)) = leave_host(drawn.trail, hosts, first_lead) else return none
  if stem_of(started) is some(stem) { hosts.push(stem) }
  last_lead = lead_size(started.last(), drawn, strokes, joins)
  (ends_on, some(backward)) = leave_host(started.reversed(), hosts, last_lead) else return none
  if backward.size() < shortest_line { return none }

  // Track is laid outward from a switch, so a branch that was drawn inward is turned round.
  if starts_on is none and ends_on is some(host) and host < earlier.size {
    Line { trail: backward, starts_on: host, strokes: drawn.strokes }
  } else {
    Line { trail: backward.reversed(), starts_on, ends_on, strokes: drawn.strokes }
  }
}

// Finds the line that a trail starts on, and cuts off the part that lies over that line. The points
// of a join's lead are cut off too, so that the branch starts at the wood that it was drawn from.
fn leave_host(trail: Trail, hosts: [Trail], lead: Size) -> (Size?, Trail?) {
  (host, leaves) = first_contact(trail, hosts) else return (none, trail)
  (host, trail.from(max(leaves, lead)))
}

// The part of a trail that its own finish could join. A finish that only doubles back makes no
// loop, and cutting off all that lies over the stem would leave nothing.
fn stem_of(trail: Trail) -> Trail? {
  stem = try trail.reversed().from(smallest_loop)
  if contact(trail.reversed(), stem) is some(leaves) and leaves >= smallest_loop {
    none
  } else {
    stem
  }
}
