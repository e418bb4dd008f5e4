// What has become of each kept line since it was kept, and whether it has to give way. The record
// itself never changes, so a line is back as soon as its reason is gone.
import ./drawing { Drawing, stroke_drift }
import ./ends { drawn_ends }
import ./footprint { Footprint }
import ./kept { KeptLine }
import ./lines { Line }
import ./pieces { Kind, Piece }
import ./room { Room }
import ./toy_box { ToyBox }

// Why a kept line isn't left where it is. Its host is a line that it branches from.
pub type Reason =
  | rubbed_out
  | partly_rubbed_out
  | host_rubbed_out
  | host_gave_way
  | furniture
  | wall
  | play
  | short_of(Kind)

pub data Remnant {
  // It has lost the dead ends that were carried on, and the turntables that were withdrawn.
  line: KeptLine,
  // All the turntables that it was kept with.
  first_turntables: List<Piece> = [],
  // The line of the drawing that it's now part of, and whether that has other strokes too.
  home: Size?,
  is_carried_on: Bool = false,
  // Where its latest stroke comes in the drawing.
  drawn_at: Size = 0,
  // This is some if one of its strokes is gone, or all of them are set aside.
  loss: Reason? = none,
}

pub fn remnants_of(made: Drawing) -> List<Remnant> {
  if made.kept.is_empty() { return [] }
  (in_sight, paths) = (made.strokes_in_sight(), made.paths())
  all_lines = lines.read(paths)
  made.kept.map(kept => {
    own = List.filled_by(in_sight.size, i => Size(i)).filter(i => kept.strokes.has(in_sight[i]))
    left = kept.strokes.count(stroke => made.strokes.has(stroke))
    loss: Reason? = if left == 0 {
      :rubbed_out
    } else if left < kept.strokes.size {
      :partly_rubbed_out
    } else if own.is_empty() {
      :wall
    } else {
      none
    }

    home = if own.is_empty() { none } else { home_of(kept, own, all_lines) }
    var line = kept, is_carried_on = false
    if home is some(index) and all_lines[index].strokes.any(i => not own.has(i)) {
      is_carried_on = true
      tips = drawn_ends(all_lines[index], paths, made.room).map(end => end.pose.at)
      line.dead_ends.retain(end => tips.any(tip => tip.distance(end.drawn.point()) <= stroke_drift))
    }

    for edit end in line.dead_ends {
      if made.turntables.all(wish => wish.point().distance(end.drawn.point()) > stroke_drift) {
        end.turntable = none
      }
    }

    drawn_at = made.strokes.find_last_where(stroke => kept.strokes.has(stroke)) else 0
    Remnant { line, first_turntables: kept.turntables(), home, is_carried_on, drawn_at, loss }
  })
}

// One stroke can make two lines, or none if a later one has gone right over it. Then the nearest
// line is taken.
fn home_of(kept: KeptLine, strokes: [Size], all_lines: [Line]) -> Size? {
  // Only a new stroke can make a ring of a line. Only the rubber can open one.
  possible = List.filled_by(all_lines.size, i => Size(i)).filter(i => {
    line = all_lines[i]
    is_all_its_own = line.strokes.all(stroke => strokes.has(stroke))
    not is_all_its_own or line.is_ring == (kept.role == :ring) or strokes.size < kept.strokes.size
  })

  heirs = possible.filter(i => all_lines[i].strokes.any(stroke => strokes.has(stroke)))
  (if heirs.is_empty() { possible } else { heirs }).min_by(
    i => kept.pieces.sum(piece => all_lines[i].trail.distance(piece.middle().at))
  )
}

// The pieces of the lines that have no reason to give way.
pub fn standing_pieces(remnants: [Remnant], reasons: [Reason?]) -> List<Piece> {
  var pieces = List<Piece>()
  for i, remnant in remnants {
    if reasons[i] is none { pieces.extend(remnant.line.all_pieces()) }
  }

  pieces
}

// Gives each line's reason to give way, or none if it stays.
pub fn giving_way(remnants: [Remnant], room: Room, box: ToyBox) -> List<Reason?> {
  var reasons = remnants.map(remnant => remnant.loss else trouble_with(remnant.line, room, box))
  loop {
    pass_to_branches(edit reasons, remnants)
    standing = standing_pieces(remnants, reasons)
    scarce = Kind.all.filter(kind => count_of(kind, standing) > box.count(kind))
    if scarce.is_empty() { return reasons }

    users = List.filled_by(remnants.size, i => i).filter(i => reasons[i] is none).filter_map(i => {
      (i, try scarce.first_where(kind => count_of(kind, remnants[i].line.all_pieces()) > 0))
    })

    (latest, kind) =
      users.max_by(((i, _)) => (remnants[i].drawn_at, i)) else panic("some line uses a scarce kind")
    reasons[latest] = :short_of(kind)
  }
}

pub fn count_of(kind: Kind, pieces: [Piece]) -> Int {
  pieces.count(piece => piece.shape.kind == kind)
}

fn trouble_with(line: KeptLine, room: Room, box: ToyBox) -> Reason? {
  crowded = line.all_pieces().map(piece => Footprint(piece)).filter(it => not it.fits_in(room))
  if crowded.any(it => not it.fits_in(Room { ..room, furniture: [] })) { return :wall }
  if not crowded.is_empty() { return :furniture }
  if box.play.gap < line.needs.gap { :play } else { none }
}

fn pass_to_branches(edit reasons: List<Reason?>, remnants: [Remnant]) {
  loop {
    before = copy reasons
    for i, remnant in remnants {
      if reasons[i] is none { reasons[i] = trouble_with_hosts(remnant.line, before) }
    }

    if reasons == before { return }
  }
}

fn trouble_with_hosts(line: KeptLine, reasons: [Reason?]) -> Reason? {
  first = try line.hosts.filter_map(host => try reasons.get(host)).first()
  if first == :rubbed_out { :host_rubbed_out } else { :host_gave_way }
}
