// A new stroke can change how an old one is read: a kept branch may now seem to start on another
// line, or to come before its host. The wood shows where it really starts.
import ./bases { runs_along }
import ./brief { Brief }
import ./fit { passes_all }
import ./joins { is_adrift }
import ./lines { Line }
import ./pieces { End, Piece, backward, start_of, tip_of }
import ./reading { read, read_in_place }
import ./remnants { Remnant, giving_way }
import ./toy_box { Play, ToyBox }
import ./trail { Trail }

// `adrift` has the lines that were drawn from or to other track, but can't be read as joined there.
pub data Reading { lines: List<Line>, adrift: List<Size> }

// Reads the strokes as lines, but leaves each kept one with the switches that it's joined to.
pub fn read_around(brief: Brief, box: ToyBox) -> Reading {
  claim if brief.remnants.is_empty() { identical(result.lines, read(brief.scribble)) }

  unmoved = brief.scribble.unmoved()
  as_drawn = read_in_place(unmoved)
  standing = standing_remnants(brief, box)
  unchanged = standing.filter(remnant => not remnant.is_carried_on)

  // A line that's just as it was kept has its joints on the floor, however it's now read.
  adrift = List.filled_by(as_drawn.size, i => Size(i)).filter(i => {
    not unchanged.any(remnant => remnant.home == i)
      and is_adrift(i, as_drawn, unmoved.strokes, unmoved.joins)
  })

  var all_lines = brief.scribble.moved(as_drawn)
  if brief.remnants.is_empty() { return Reading { lines: all_lines, adrift } }
  for remnant in unchanged {
    home = remnant.home else continue
    if all_lines[home].is_ring { continue }
    pieces = remnant.line.pieces
    hosts = (host_at(:entry, pieces, standing), host_at(:exit, pieces, standing))
    all_lines[home] = restored(all_lines[home], home, pieces, hosts)
  }

  Reading { lines: all_lines, adrift }
}

fn standing_remnants(brief: Brief, box: ToyBox) -> List<Remnant> {
  reasons = giving_way(brief.remnants, brief.room, box)
  List.filled_by(reasons.size, i => i).filter(i => reasons[i] is none).map(i => brief.remnants[i])
}

// The line that has the switch which this end is joined to.
fn host_at(end: End, pieces: [Piece], standing: [Remnant]) -> Size? {
  tip = tip_of(pieces, end)
  host = try standing.first_where(other => {
    other.line.pieces.filter_map(piece => piece.end(:spare)).any(it => Play.worn.allows(it, tip))
  })

  host.home
}

// `hosts` are for the start and the finish of the pieces.
fn restored(line: Line, index: Size, pieces: [Piece], hosts: (Size?, Size?)) -> Line {
  is_forward = runs_along(pieces, line.trail)
  (start, finish) = if is_forward { hosts } else { (hosts.1, hosts.0) }

  // What was drawn along a host has never had track of its own, and more of it may now be read.
  chain = if is_forward { copy pieces } else { backward(pieces) }
  var trail = line.trail
  if start is not none { trail = within_reach(trail, chain) }
  if finish is not none {
    trail = within_reach(trail.reversed(), backward(chain)).reversed()
  }

  if (start is none or start == line.starts_on) and (finish is none or finish == line.ends_on) {
    return Line { ..line, trail }
  }

  Line {
    trail: if is_forward { trail } else { trail.reversed() },
    starts_on: if hosts.0 is some(host) and host < index { host } else { none },
    ends_on: if hosts.1 is some(host) and host <= index { host } else { none },
    strokes: line.strokes,
  }
}

// Cuts off the start of a trail, if that's too far from the start of the track that runs along it.
fn within_reach(trail: Trail, chain: [Piece]) -> Trail {
  lead = trail.points[..trail.place_of(start_of(chain))]
  missed = lead.find_last_where(point => not passes_all(chain, [point])) else return trail
  trail.from(missed + 1) else trail
}
