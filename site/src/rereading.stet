// A new stroke can change how an old one is read: a kept branch may now seem to start on another
// line, or to come before its host. The wood shows where it really starts.
import ./bases { runs_along }
import ./geometry { Point }
import ./lines { Line }
import ./pieces { End, Piece, finish_of, start_of, tip_of }
import ./remnants { Remnant, giving_way }
import ./room { Room }
import ./toy_box { Play, ToyBox }
import ./trail { Trail }

// Reads the strokes as lines, but leaves each kept one with the switches that it's joined to.
pub fn lines_around(
  kept: [Remnant],
  strokes: [List<Point>],
  room: Room,
  box: ToyBox,
) -> List<Line> {
  claim if kept.is_empty() { identical(result, lines.read(strokes)) }

  var all_lines = lines.read(strokes)
  if kept.is_empty() { return all_lines }
  reasons = giving_way(kept, room, box)
  standing = List.filled_by(kept.size, i => i).filter(i => reasons[i] is none).map(i => kept[i])
  for remnant in standing {
    home = remnant.home else continue
    if remnant.is_carried_on or all_lines[home].is_ring { continue }
    pieces = remnant.line.pieces
    hosts = (host_at(:entry, pieces, standing), host_at(:exit, pieces, standing))
    if restored(all_lines[home], home, pieces, hosts) is some(line) { all_lines[home] = line }
  }

  all_lines
}

// The line that has the switch which this end is joined to.
fn host_at(end: End, pieces: [Piece], standing: [Remnant]) -> Size? {
  tip = tip_of(pieces, end)
  host = try standing.first_where(other => {
    other.line.pieces.filter_map(piece => piece.end(:spare)).any(it => Play.worn.allows(it, tip))
  })

  host.home
}

// Returns none if it's read as having these hosts already.
fn restored(line: Line, index: Size, pieces: [Piece], hosts: (Size?, Size?)) -> Line? {
  is_forward = runs_along(pieces, line.trail)
  as_read = if is_forward { (line.starts_on, line.ends_on) } else { (line.ends_on, line.starts_on) }
  (start, finish) = hosts
  if (start is none or start == as_read.0) and (finish is none or finish == as_read.1) {
    return none
  }

  // What was drawn along a host has never had track of its own.
  whole = if is_forward { line.trail } else { line.trail.reversed() }
  first = if start is none { 0 } else { whole.place_of(start_of(pieces)) }
  last = if finish is none { whole.size() - 1 } else { whole.place_of(finish_of(pieces)) }
  Line {
    trail: if first < last { Trail { points: whole.points[first..=last] } } else { whole },
    starts_on: if start is some(host) and host < index { host } else { none },
    ends_on: if finish is some(host) and host <= index { host } else { none },
    strokes: line.strokes,
  }
}
