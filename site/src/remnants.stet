// What has become of each kept line since it was kept, and whether it has to give way. The record
// itself never changes, so a line is back as soon as its reason is gone.
import ./drawing { Drawing }
import ./ends { drawn_ends, is_same_end }
import ./footprint { Footprint }
import ./kept { KeptLine }
import ./lines { Line }
import ./pieces { Kind, Piece }
import ./requests { is_still_wanted }
import ./room { Room }
import ./toy_box { ToyBox }

// Why a kept line isn't left where it is. Its host is a line that it branches from.
pub type Reason =
  | moved
  | rubbed_out
  | partly_rubbed_out
  | host_rubbed_out
  | host_gave_way
  | furniture
  | wall
  | play
  | short_of(Kind)

pub data Remnant {
  // It has lost the dead ends that were carried on, and the turntables that were withdrawn.
  line: KeptLine,
  // All the turntables that it was kept with.
  first_turntables: List<Piece> = [],
  // The line of the drawing that it's now part of, and whether that has other strokes too.
  home: Size?,
  is_carried_on: Bool = false,
  // Where its latest stroke comes in the drawing.
  drawn_at: Size = 0,
  // This is some if one of its strokes is gone from its place, or all of them are set aside.
  loss: Reason? = none,
}

pub fn remnants_of(made: Drawing) -> List<Remnant> {
  if made.kept.is_empty() { return [] }
  (in_sight, paths) = (made.strokes_in_sight(), made.paths())
  all_lines = made.read_lines()
  made.kept.map(kept => {
    own = List.filled_by(in_sight.size, i => Size(i)).filter(i => kept.strokes.has(in_sight[i]))
    left = kept.strokes.count(stroke => made.strokes.has(stroke))
    loss: Reason? = if left < kept.strokes.size and kept.strokes.any(it => made.has_moved(it)) {
      :moved
    } else if left == 0 {
      :rubbed_out
    } else if left < kept.strokes.size {
      :partly_rubbed_out
    } else if own.is_empty() {
      :wall
    } else {
      none
    }

    home = if own.is_empty() { none } else { home_of(kept, own, all_lines) }
    var line = kept, is_carried_on = false
    if home is some(index) and all_lines[index].strokes.any(i => not own.has(i)) {
      is_carried_on = true
      tips = drawn_ends(all_lines[index], paths, made.room).map(end => end.pose.at)
      line.dead_ends.retain(end => tips.any(tip => is_same_end(tip, end.drawn.point())))
    }

    for edit end in line.dead_ends {
      if not is_still_wanted(end.drawn, made.requests) { end.turntable = none }
    }

    drawn_at = made.strokes.find_last_where(stroke => kept.strokes.has(stroke)) else 0
    Remnant { line, first_turntables: kept.turntables(), home, is_carried_on, drawn_at, loss }
  })
}

// One stroke can make two lines, or none if a later one has gone right over it. Then the nearest
// line is taken.
fn home_of(kept: KeptLine, strokes: [Size], all_lines: [Line]) -> Size? {
  // Only a new stroke can make a ring of a line. Only the rubber can open one.
  possible = List.filled_by(all_lines.size, i => Size(i)).filter(i => {
    line = all_lines[i]
    is_all_its_own = line.strokes.all(stroke => strokes.has(stroke))
    not is_all_its_own or line.is_ring == (kept.role == :ring) or strokes.size < kept.strokes.size
  })

  heirs = possible.filter(i => all_lines[i].strokes.any(stroke => strokes.has(stroke)))
  (if heirs.is_empty() { possible } else { heirs }).min_by(
    i => kept.pieces.sum(piece => all_lines[i].trail.distance(piece.middle().at))
  )
}

// The pieces of the lines that have no reason to give way.
pub fn standing_pieces(remnants: [Remnant], reasons: [Reason?]) -> List<Piece> {
  claim if reasons.all(reason => reason is none) {
    identical(result, remnants.flat_map(remnant => remnant.line.all_pieces()))
  }

  var pieces = List<Piece>()
  for i, remnant in remnants {
    if reasons[i] is none { pieces.extend(remnant.line.all_pieces()) }
  }

  pieces
}

// Whether a line still has its strokes, its floor and enough play.
spec fn is_sound(remnant: Remnant, room: Room, box: ToyBox) -> Bool {
  remnant.loss is none
    and not (box.play.gap < remnant.line.needs.gap)
    and (every piece in remnant.line.all_pieces() { Footprint(piece).fits_in(room) })
}

spec fn has_its_hosts(remnant: Remnant, reasons: [Reason?]) -> Bool {
  every host in remnant.line.hosts { host >= reasons.size or reasons[host] is none }
}

spec fn is_all_well(remnants: [Remnant], room: Room, box: ToyBox) -> Bool {
  (every remnant in remnants { is_sound(remnant, room, box) })
    and (every kind: Kind {
      remnants.flat_map(it => it.line.all_pieces()).count(it => it.shape.kind == kind)
        <= box.count(kind)
    })
}

// Gives each line's reason to give way, or none if it stays.
pub fn giving_way(remnants: [Remnant], room: Room, box: ToyBox) -> List<Reason?> {
  claim result.size == remnants.size

  // The box holds all the track that stays.
  claim every kind: Kind {
    count_of(kind, standing_pieces(remnants, result)) <= box.count(kind)
  }

  // A line stays only if it's sound, and each line that it branches from stays.
  claim every i, reason in result {
    if reason is none {
      is_sound(remnants[i], room, box) and has_its_hosts(remnants[i], result)
    }
  }

  // No line gives way while all of them are sound, and the box holds them all.
  claim if is_all_well(remnants, room, box) {
    every reason in result { reason is none }
  }

  var reasons = remnants.map(remnant => trouble_with(remnant, room, box))
  loop {
    invariant reasons.size == remnants.size
    invariant every i, reason in reasons {
      if reason is none { is_sound(remnants[i], room, box) }
    }

    invariant if is_all_well(remnants, room, box) {
      every reason in reasons { reason is none }
    }

    (line, reason) = next_to_go(remnants, reasons, box) else return reasons
    reasons[line] = reason
  }
}

// A branch goes with its host, before the box is counted.
fn next_to_go(remnants: [Remnant], reasons: [Reason?], box: ToyBox) -> (Size, Reason)? {
  proved require reasons.size == remnants.size
  spec is_stocked = every kind: Kind {
    count_of(kind, standing_pieces(remnants, reasons)) <= box.count(kind)
  }

  claim if result is none { is_stocked }
  claim if result is none {
    every i, reason in reasons {
      if reason is none { has_its_hosts(remnants[i], reasons) }
    }
  }

  claim if is_stocked and reasons.all(reason => reason is none) { result is none }

  for i, remnant in remnants {
    if reasons[i] is not none { continue }
    for host in remnant.line.hosts {
      if reasons.get(host) is some(some(why)) {
        return (i, if why == :rubbed_out { :host_rubbed_out } else { :host_gave_way })
      }
    }
  }

  standing = standing_pieces(remnants, reasons)
  scarce = Kind.all.filter(kind => count_of(kind, standing) > box.count(kind))
  if scarce.is_empty() { return none }
  users = List
    .filled_by(remnants.size, i => Size(i))
    .filter(i => reasons[i] is none)
    .filter_map(i => {
      (i, try scarce.first_where(kind => count_of(kind, remnants[i].line.all_pieces()) > 0))
    })

  (latest, kind) =
    users.max_by(((i, _)) => (remnants[i].drawn_at, i)) else panic("some line uses a scarce kind")
  (latest, :short_of(kind))
}

pub fn count_of(kind: Kind, pieces: [Piece]) -> Int {
  pieces.count(piece => piece.shape.kind == kind)
}

fn trouble_with(remnant: Remnant, room: Room, box: ToyBox) -> Reason? {
  claim (result is none) == is_sound(remnant, room, box)

  if remnant.loss is not none { return remnant.loss }
  crowded = remnant.line.all_pieces().filter(piece => not Footprint(piece).fits_in(room))
  if crowded.any(piece => not Footprint(piece).fits_in(Room { ..room, furniture: [] })) {
    return :wall
  }

  if not crowded.is_empty() { return :furniture }
  if box.play.gap < remnant.line.needs.gap { :play } else { none }
}
