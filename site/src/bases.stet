// The kept track that each line of the drawing is built on.
import ./ends { DrawnEnd, is_same_end }
import ./geometry { Point, Pose, direction }
import ./kept { KeptEnd }
import ./lines { Line }
import ./pieces { End, Piece, backward, start_of, tip_of }
import ./remnants { Remnant, giving_way, standing_pieces }
import ./room { Room }
import ./toy_box { Play, ToyBox }
import ./trail { Trail }

// This many kept pieces in a row may be lifted for one switch, or for one end that has to be met.
pub const most_lifted = 4

// A new switch may need the floor that's this many millimeters from where its side line starts.
const switch_reach = 400.0

pub data Base {
  // There's one for each kept line that stays. They're in order along the line, and run its way.
  chains: List<List<Piece>> = [],
  dead_ends: List<KeptEnd> = [],
  // The entry of each turntable that was kept, facing outward, even if it's been lifted since.
  berths: List<Pose> = [],
  // The line's two ends, unless a new stroke has taken it beyond its kept track there.
  settled: List<End> = [],
  // Where its kept lines started and finished, facing outward, even if they've given way. That
  // shows which switches are its own.
  old_ends: List<(End, Pose)> = [],
  // Whether it's all one kept line, with no new stroke in it.
  is_all_kept: Bool = false,
  // Whether such a line now runs the other way from how it was kept.
  is_turned: Bool = false,
  // The lines on which it needs a switch that it wasn't kept with.
  new_hosts: List<Size> = [],
  // The pieces that may be lifted to meet those switches. Other lines can have their space.
  loose: List<Piece> = [],
}

pub fn Base.pieces(self) -> List<Piece> { @chains.flat_map(chain => chain) }

pub fn Base.turntables(self) -> List<Piece> { @dead_ends.filter_map(end => end.turntable) }

// The kept turntable of one of the line's dead ends. A stroke may have both of its ends in one
// place.
pub fn Base.turntable_at(self, drawn: DrawnEnd) -> Piece? {
  near = @dead_ends.filter(dead => is_same_end(dead.drawn.point(), drawn.pose.at))
  (try near.min_by(dead => dead.end != drawn.end)).turntable
}

// All that other lines have to keep clear of, until this one has had its turn.
pub fn Base.obstacles(self) -> List<Piece> {
  @pieces().filter(piece => not @loose.has(piece)) + @turntables()
}

// Whether a new stroke that passes its dead end has made a side line of it.
pub fn Base.is_adopted(self) -> Bool { @is_all_kept and not @new_hosts.is_empty() }

// How many of a chain's first pieces may be lifted, to meet it. A turntable that was there counts
// as one, and a switch that's in use has to stay, as does the last piece.
pub fn Base.liftable(self, chain: [Piece], is_in_use: fn(Piece) -> Bool) -> Size {
  had_turntable = @berths.any(berth => Play.worn.allows(berth, start_of(chain)))
  most = if had_turntable { most_lifted - 1 } else { most_lifted }
  min(most, chain.find_where(is_in_use) else chain.size - 1)
}

// What a plan knows of the kept track. Lines are given by their indexes.
pub data Footing {
  // A line that's all new has none.
  bases: Map<Size, Base> = Map(),
  // The lines that couldn't be finished, so that nothing is to be lifted for them.
  barred: List<Size> = [],
  // A line is in here once for each try that has left it unfinished.
  setbacks: List<Size> = [],
}

// Whether it's a kept line that couldn't be joined to a new one, and so stays as it was.
pub fn Footing.is_apart(self, line: Size) -> Bool {
  @barred.has(line) and @bases.get(line) is some(base) and base.is_adopted()
}

// Whether it's a new line that such a kept one should have been joined to.
pub fn Footing.is_unjoined(self, line: Size) -> Bool {
  @bases.get(line)?.is_all_kept != true
    and @bases.any((other, base) => base.new_hosts.has(line) and @is_apart(other))
}

pub fn footing_for(
  all_lines: [Line],
  remnants: [Remnant],
  room: Room,
  box: ToyBox,
  barred: [Size],
) -> Footing {
  reasons = giving_way(remnants, room, box)
  var bases = Map<Size, Base>()
  for i, remnant in remnants {
    home = remnant.home else continue
    bases.get_or_insert(home, Base {}).add(remnant, all_lines[home].trail, reasons[i] is none)
  }

  spares = standing_pieces(remnants, reasons).filter_map(piece => piece.end(:spare))
  for index, edit base in bases {
    if base.chains.is_empty() { continue }
    line = all_lines[index]
    for (end, host) in [(End.entry, line.starts_on), (End.exit, line.ends_on)] {
      other = host else continue
      if other == index or base.is_at_switch(end, spares) { continue }
      base.new_hosts.push(other)
      tip = if end == :entry { line.trail.first() } else { line.trail.last() }
      if not barred.has(index) { base.loosen(end, tip) }
    }
  }

  Footing { bases, barred }
}

fn Base.add(edit self, remnant: Remnant, trail: Trail, does_stay: Bool) {
  is_forward = runs_along(remnant.line.pieces, trail)
  chain = if is_forward { remnant.line.pieces } else { backward(remnant.line.pieces) }
  @old_ends.extend([End.entry, :exit].map(end => (end, tip_of(chain, end))))
  if not does_stay { return }

  for end in [End.entry, :exit] {
    along = if (end == :entry) == is_forward { End.entry } else { End.exit }
    dead = remnant.line.dead_ends.first_where(it => it.end == end)
    if dead is some(it) { @dead_ends.push(KeptEnd { ..it, end: along }) }
    if dead is not none or not remnant.is_carried_on { @settled.push(along) }
  }

  @berths.extend(remnant.first_turntables.map(turntable => turntable.start.reversed()))
  @is_all_kept = @chains.is_empty() and not remnant.is_carried_on
  @is_turned = not is_forward
  @chains.push(chain)
  @chains.sort_by(pieces => place_along(pieces, trail))
}

// This is the median, since a piece at a crossing may seem to be on the other part of the trail.
fn place_along(pieces: [Piece], trail: Trail) -> Size {
  pieces.map(piece => trail.place_of(piece.middle())).sorted()[pieces.size / 2]
}

// The chain that's at this end of the line, leading inward.
fn Base.chain_from(self, end: End) -> List<Piece> {
  if end == :entry { @chains[0] } else { backward(@chains[@chains.size - 1]) }
}

fn Base.is_at_switch(self, end: End, spares: [Pose]) -> Bool {
  outward = start_of(@chain_from(end)).reversed()
  spares.any(spare => Play.worn.allows(spare, outward))
}

// Makes way for a switch at this end, whose line starts from `tip`.
fn Base.loosen(edit self, end: End, tip: Point) {
  chain = @chain_from(end)
  if @is_all_kept { @dead_ends.retain(dead => dead.end != end) }
  near = chain[..@liftable(chain, piece => piece.shape.kind == :switch)].filter(
    piece => piece.start.at.distance(tip) < switch_reach
  )
  @loose.extend(@pieces().filter(piece => near.any(other => other.lies_as(piece))))
}

pub fn runs_along(pieces: [Piece], trail: Trail) -> Bool {
  agreement = pieces.map(piece => piece.middle()).sum(middle => {
    direction(middle.heading).dot(direction(trail.heading_at(trail.nearest(middle.at))))
  })

  agreement >= 0.0
}
