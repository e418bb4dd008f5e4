// The kept track that each line of the drawing is built on.
import ./geometry { Pose, direction }
import ./lines { Line }
import ./pieces { End, Piece, backward, finish_of, start_of }
import ./remnants { Remnant, giving_way }
import ./room { Room }
import ./toy_box { Play, ToyBox }
import ./trail { Trail }

// This many kept pieces in a row may be lifted for one switch, or for one end that has to be met.
pub const most_lifted = 4

pub data Base {
  // There's one for each kept line that stays. They're in order along the line, and run its way.
  chains: List<List<Piece>> = [],
  turntables: List<Piece> = [],
  // The entry of each turntable that was kept, facing outward, even if it's been lifted since.
  berths: List<Pose> = [],
  // The line's two ends, unless a new stroke has taken it beyond its kept track there.
  settled: List<End> = [],
  // Where its kept lines started and finished, facing outward, even if they've given way. That
  // shows which switches are its own.
  old_ends: List<(End, Pose)> = [],
}

pub fn Base.pieces(self) -> List<Piece> { @chains.flat_map(chain => chain) }

// How many of a chain's first pieces may be lifted, to meet it. A turntable that was there counts
// as one, and a switch that's in use has to stay, as does the last piece.
pub fn Base.liftable(self, chain: [Piece], is_in_use: fn(Piece) -> Bool) -> Size {
  had_turntable = @berths.any(berth => Play.worn.allows(berth, start_of(chain)))
  most = if had_turntable { most_lifted - 1 } else { most_lifted }
  min(most, chain.find_where(is_in_use) else chain.size - 1)
}

// What a plan knows of the kept track. Lines are given by their indexes.
pub data Footing {
  // A line that's all new has none.
  bases: Map<Size, Base> = Map(),
  // The lines that couldn't be finished, so that nothing is to be lifted for them.
  barred: List<Size> = [],
  // A line is in here once for each try that has left it unfinished.
  setbacks: List<Size> = [],
}

pub fn footing_for(all_lines: [Line], kept: [Remnant], room: Room, box: ToyBox) -> Footing {
  reasons = giving_way(kept, room, box)
  var bases = Map<Size, Base>()
  for i, remnant in kept {
    home = remnant.home else continue
    bases.get_or_insert(home, Base {}).add(remnant, all_lines[home].trail, reasons[i] is none)
  }

  Footing { bases }
}

fn Base.add(edit self, remnant: Remnant, trail: Trail, does_stay: Bool) {
  is_forward = runs_along(remnant.line.pieces, trail)
  chain = if is_forward { remnant.line.pieces } else { backward(remnant.line.pieces) }
  @old_ends.extend([(End.entry, start_of(chain).reversed()), (End.exit, finish_of(chain))])
  if not does_stay { return }

  for end in [End.entry, :exit] {
    if not remnant.is_carried_on or remnant.line.dead_ends.any(dead => dead.end == end) {
      @settled.push(if (end == :entry) == is_forward { :entry } else { :exit })
    }
  }

  @turntables.extend(remnant.line.turntables())
  @berths.extend(remnant.first_turntables.map(turntable => turntable.start.reversed()))
  @chains.push(chain)
  @chains.sort_by(pieces => trail.place_of(pieces[pieces.size / 2].middle()))
}

fn runs_along(pieces: [Piece], trail: Trail) -> Bool {
  agreement = pieces.map(piece => piece.middle()).sum(middle => {
    direction(middle.heading).dot(direction(trail.heading_at(trail.nearest(middle.at))))
  })

  agreement >= 0.0
}
