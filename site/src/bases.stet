// The kept track that each line of the drawing is built on.
import ./geometry { Pose, direction }
import ./lines { Line }
import ./pieces { End, Piece, backward, finish_of, start_of }
import ./remnants { Remnant, giving_way }
import ./room { Room }
import ./toy_box { ToyBox }
import ./trail { Trail }

pub data Base {
  // There's one for each kept line that stays. They're in order along the line, and run its way.
  chains: List<List<Piece>> = [],
  turntables: List<Piece> = [],
  // The line's two ends, unless a new stroke has taken it beyond its kept track there.
  settled: List<End> = [],
  // Where its kept lines started and finished, facing outward, even if they've given way. That
  // shows which switches are its own.
  old_ends: List<(End, Pose)> = [],
}

pub fn Base.pieces(self) -> List<Piece> { @chains.flat_map(chain => chain) }

// The bases, by the indexes of their lines. A line that's all new has none.
pub fn bases_for(all_lines: [Line], kept: [Remnant], room: Room, box: ToyBox) -> Map<Size, Base> {
  reasons = giving_way(kept, room, box)
  var bases = Map<Size, Base>()
  for i, remnant in kept {
    home = remnant.home else continue
    bases.get_or_insert(home, Base {}).add(remnant, all_lines[home].trail, reasons[i] is none)
  }

  bases
}

fn Base.add(edit self, remnant: Remnant, trail: Trail, does_stay: Bool) {
  is_forward = runs_along(remnant.line.pieces, trail)
  chain = if is_forward { remnant.line.pieces } else { backward(remnant.line.pieces) }
  @old_ends.extend([(End.entry, start_of(chain).reversed()), (End.exit, finish_of(chain))])
  if not does_stay { return }

  for end in [End.entry, :exit] {
    if not remnant.is_carried_on or remnant.line.dead_ends.any(dead => dead.end == end) {
      @settled.push(if (end == :entry) == is_forward { :entry } else { :exit })
    }
  }

  @turntables.extend(remnant.line.turntables())
  @chains.push(chain)
  @chains.sort_by(pieces => trail.place_of(pieces[pieces.size / 2].middle()))
}

fn runs_along(pieces: [Piece], trail: Trail) -> Bool {
  agreement = pieces.map(piece => piece.middle()).sum(middle => {
    direction(middle.heading).dot(direction(trail.heading_at(trail.nearest(middle.at))))
  })

  agreement >= 0.0
}
