// A new stroke can change how an old one is read: a kept branch may now seem to start on another
// line, or to come before its host. The wood shows where it really starts.
import ./bases { runs_along }
import ./brief { Brief }
import ./fit { passes_all }
import ./lines { Line }
import ./pieces { End, Piece, backward, start_of, tip_of }
import ./reading { read }
import ./remnants { Remnant, giving_way }
import ./toy_box { Play, ToyBox }
import ./trail { Trail }

// Reads the strokes as lines, but leaves each kept one with the switches that it's joined to.
pub fn lines_around(brief: Brief, box: ToyBox) -> List<Line> {
  claim if brief.remnants.is_empty() { identical(result, read(brief.scribble)) }

  remnants = brief.remnants
  var all_lines = read(brief.scribble)
  if remnants.is_empty() { return all_lines }
  reasons = giving_way(remnants, brief.room, box)
  standing =
    List.filled_by(remnants.size, i => i).filter(i => reasons[i] is none).map(i => remnants[i])
  for remnant in standing {
    home = remnant.home else continue
    if remnant.is_carried_on { continue }
    all_lines[home].is_adrift = false
    if all_lines[home].is_ring { continue }
    pieces = remnant.line.pieces
    hosts = (host_at(:entry, pieces, standing), host_at(:exit, pieces, standing))
    all_lines[home] = restored(all_lines[home], home, pieces, hosts)
  }

  all_lines
}

// The line that has the switch which this end is joined to.
fn host_at(end: End, pieces: [Piece], standing: [Remnant]) -> Size? {
  tip = tip_of(pieces, end)
  host = try standing.first_where(other => {
    other.line.pieces.filter_map(piece => piece.end(:spare)).any(it => Play.worn.allows(it, tip))
  })

  host.home
}

// `hosts` are for the start and the finish of the pieces.
fn restored(line: Line, index: Size, pieces: [Piece], hosts: (Size?, Size?)) -> Line {
  is_forward = runs_along(pieces, line.trail)
  (start, finish) = if is_forward { hosts } else { (hosts.1, hosts.0) }

  // What was drawn along a host has never had track of its own, and more of it may now be read.
  chain = if is_forward { copy pieces } else { backward(pieces) }
  var trail = line.trail
  if start is not none { trail = within_reach(trail, chain) }
  if finish is not none {
    trail = within_reach(trail.reversed(), backward(chain)).reversed()
  }

  if (start is none or start == line.starts_on) and (finish is none or finish == line.ends_on) {
    return Line { ..line, trail }
  }

  Line {
    trail: if is_forward { trail } else { trail.reversed() },
    starts_on: if hosts.0 is some(host) and host < index { host } else { none },
    ends_on: if hosts.1 is some(host) and host <= index { host } else { none },
    strokes: line.strokes,
  }
}

// Cuts off the start of a trail, if that's too far from the start of the track that runs along it.
fn within_reach(trail: Trail, chain: [Piece]) -> Trail {
  lead = trail.points[..trail.place_of(start_of(chain))]
  missed = lead.find_last_where(point => not passes_all(chain, [point])) else return trail
  trail.from(missed + 1) else trail
}
