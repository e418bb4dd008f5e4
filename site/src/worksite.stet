// A plan that's under way: the track so far, what's left in the box, and the course for each line.
import ./bases { Base, Footing }
import ./bench { Bench }
import ./course { Course, Finish, Junction, from_switch }
import ./fit { Fit, reaches }
import ./footprint { Ground }
import ./geometry { Point, Pose }
import ./joinery { Party, build_on }
import ./lines { Line, smallest_loop }
import ./pieces { End, Piece, curve_degrees, length_of }
import ./room { Room }
import ./search { Effort }
import ./starts { beyond, nudged, ring_from_good_start, trimmed }
import ./toy_box { ToyBox }
import ./trail { Trail }

// The lines to build, and the floor to search them on. Adding `way_back` to a place here gives the
// one on the real floor.
pub data Plot { lines: List<Line>, adrift: List<Size>, ground: Ground, way_back: Point }

// One end of a side line, by the line's index.
pub data Mouth { line: Size, is_start: Bool }

// The part of an open loop's track, from one piece up to another, that's been taken from the box.
data Loan { line: Size, from: Size, to: Size }

pub type Worksite {
  pub readonly lines: List<Line>,
  adrift: List<Size>,
  // Kept track is on the ground and out of the box from the start.
  pub readonly footing: Footing,
  pub readonly bench: Bench,
  // The track of each line that has had its turn.
  pub readonly fits: Map<Size, Fit> = Map(),
  // The spare ends of the switches that have been laid.
  switches: Map<Mouth, Pose> = Map(),
  // The loops that will get only what's left, so that no curves are saved for them.
  shelved: List<Size> = [],
  loans: List<Loan> = [],
}
  claim every index, found in @fits {
    index < @lines.size
      and (if found.is_whole { covers(found.pieces, @lines[index], @bench.ground.room) })
  }

pub fn Worksite.new(
  plot: Plot,
  box: ToyBox,
  effort: Effort,
  footing: Footing,
  shelved: [Size],
) -> Worksite {
  claim result.is_for(plot.lines, plot.ground.room)

  var bench = Bench(plot.ground, box, effort)
  for _, base in footing.bases {
    bench.take_out(base.pieces() + base.turntables())
    bench.ground.cover(base.obstacles())
  }

  Worksite { lines: plot.lines, adrift: plot.adrift, footing, bench, shelved }
}

fn Worksite.kept_in(self, index: Size) -> List<Piece> {
  @footing.bases.get(index)?.pieces() else []
}

pub spec fn Worksite.is_for(self, all_lines: [Line], room: Room) -> Bool {
  identical(@lines, all_lines) and identical(@bench.ground.room, room)
}

// Whether the track comes within 25 cm of all of a line that's on bare floor.
pub spec fn covers(pieces: [Piece], line: Line, room: Room) -> Bool {
  every point in line.trail.points {
    if room.is_bare_floor(point) { reaches(pieces, point) }
  }
}

// The points of a line that its track has to come near.
pub fn marks_of(line: Line, room: Room) -> List<Point> {
  line.trail.points.filter(point => room.is_bare_floor(point))
}

// Each round starts a ring from new places, since one that won't close from here may from there.
pub fn Worksite.best_fit(self, index: Size, round: Size) -> Fit {
  claim if result.is_whole { covers(result.pieces, @lines[index], @bench.ground.room) }

  if @footing.bases.get(index) is some(base) and not base.chains.is_empty() {
    return @fit_on(base, index)
  }

  bare = if @lines[index].is_ring { @ring_course(index, 2 * round) } else { @open_course(index) }
  first = @fit_along(bare, index)
  if first.is_whole { return first }
  other = if @lines[index].is_ring {
    @ring_course(index, 2 * round + 1)
  } else {
    // A line that no switch holds in place may do better beyond whatever stopped it.
    if bare.start is not none { return first }
    Course {
      ..bare,
      trail: beyond(bare.trail, length_of(first.pieces), @bench.ground) else return first,
    }
  }

  second = @fit_along(other, index)
  if second.is_whole or length_of(second.pieces) > length_of(first.pieces) { second } else { first }
}

fn Worksite.fit_along(self, bare: Course, index: Size) -> Fit {
  claim if result.is_whole { covers(result.pieces, @lines[index], @bench.ground.room) }

  @bench.search(@full_course(bare, index))
}

fn Worksite.fit_on(self, base: Base, index: Size) -> Fit {
  claim if result.is_whole { covers(result.pieces, @lines[index], @bench.ground.room) }

  bare = Course {
    trail: @trail_of(index),
    start: @switches.get(Mouth { line: index, is_start: true }),
    finish: @finish_for(index, @switches.get(Mouth { line: index, is_start: false })),
  }

  sidings = @mouths_on(index).map(mouth => @siding(mouth))
  build_on(base, @party(index), @full_course(bare, index), sidings, @bench)
}

fn Worksite.party(self, line: Size) -> Party {
  Party {
    line,
    may_lift: not @is_barred(line),
    setbacks: @footing.setbacks.count(it => it == line),
  }
}

fn Worksite.siding(self, mouth: Mouth) -> Party {
  end = if mouth.is_start { End.entry } else { End.exit }
  old_ends = @footing.bases.get(mouth.line)?.old_ends else []
  Party { ..@party(mouth.line), old_ends: old_ends.filter(it => it.0 == end).map(it => it.1) }
}

// Adds to a bare course what every course for this line has to do.
fn Worksite.full_course(self, bare: Course, index: Size) -> Course {
  later = List
    .filled_by(@lines.size, i => Size(i))
    .filter(i => i > index and not @fits.has(i) and not @shelved.has(i))
  Course {
    ..bare,
    junctions: @mouths_on(index).map(mouth => @junction(mouth, index, bare.trail)),
    marks: marks_of(@lines[index], @bench.ground.room),
    curves_to_save: later.sum(i => @curves_for(i)),
  }
}

pub fn Worksite.add(edit self, index: Size, found: Fit) {
  proved require index < @lines.size
  proved require if found.is_whole { covers(found.pieces, @lines[index], @bench.ground.room) }

  // Its kept pieces are among those that it found, or else have been lifted.
  @bench.lift(@kept_in(index))
  @bench.lay(found.pieces)
  @fits[index] = found
  mouths = @mouths_on(index)
  for fork in found.forks { @switches[mouths[fork.junction]] = fork.spare }
}

// Lets the lines that are `served` use the pieces of an open loop, except for the part of it that
// has their switches or was kept. It keeps its place on the floor.
pub fn Worksite.lend(edit self, index: Size, served: [Size]) {
  found = @fits.get(index) else panic("only a loop that's down can lend its pieces")

  // What takes the place of lifted pieces has to stay as well.
  if not found.lifted_for.is_empty() { return }
  hosted = @mouths_on(index).map(mouth => mouth.line != index and served.has(mouth.line))
  places = found.forks.filter(fork => hosted[fork.junction]).map(fork => fork.piece)
    + @kept_in(index).filter_map(piece => found.pieces.find(piece))
  (from, to) = (places.min() else 0, places.max().map(last => last + 1) else 0)
  @bench.put_back(found.pieces[..from] + found.pieces[to..])
  @loans.push(Loan { line: index, from, to })
}

// Each loop that has lent pieces takes back those that are left, outward from the part that it
// kept.
fn Worksite.call_in_loans(edit self) {
  for loan in replace(edit @loans, []) {
    found = copy @fits.get(loan.line) else panic("only a loop that's down can lend its pieces")
    var from = loan.from, to = loan.to
    while to < found.pieces.size and @take_if_left(found.pieces[to]) { to += 1 }
    while from > 0 and @take_if_left(found.pieces[from - 1]) { from -= 1 }
    for fork in found.forks.filter(fork => not (from <= fork.piece < to)) {
      _ = @switches.swap_remove(@mouths_on(loan.line)[fork.junction])
    }

    @fits[loan.line] = found.cut_to(from, to)
    @bench.ground.taken.clear()
    for _, laid in @fits { @bench.ground.cover(laid.pieces) }
    for index, base in @footing.bases {
      @bench.ground.cover(if @fits.has(index) { base.turntables() } else { base.obstacles() })
    }
  }
}

fn Worksite.take_if_left(edit self, piece: Piece) -> Bool {
  if @bench.left(piece.shape.kind) == 0 { return false }
  @bench.take_out([piece])
  true
}

// Gives what's left in the box to the lines that are still waiting, in order.
pub fn Worksite.finish(edit self, round: Size) {
  claim @is_for(old @lines, old @bench.ground.room)

  @shelved.clear()
  @call_in_loans()
  for index in 0..@lines.size {
    if not @fits.has(index) { @add(index, @best_fit(index, round)) }
  }
}

// The lines that kept track has had to make way for, in order.
pub fn Worksite.lifted_for(self) -> List<Size> {
  List
    .filled_by(@lines.size, i => Size(i))
    .filter(line => @has_made_way(line) or @fits.any((_, found) => found.lifted_for.has(line)))
}

fn Worksite.has_made_way(self, line: Size) -> Bool {
  base = @footing.bases.get(line) else return false
  not @is_barred(line) and (base.is_adopted() or not base.loose.is_empty())
}

pub fn Worksite.is_barred(self, index: Size) -> Bool { @footing.barred.has(index) }

pub fn Worksite.fit_for(self, index: Size) -> read Fit {
  @fits.get(index) else panic("the line has had its turn")
}

// Whether a line has all of its track, and is joined to the others.
pub fn Worksite.is_finished(self, index: Size) -> Bool {
  @fit_for(index).is_whole and @is_joined(index)
}

// A line that's adrift can have every switch that it was read as needing, and still lack a join.
pub fn Worksite.is_joined(self, index: Size) -> Bool {
  @has_switches_for(index) and not @adrift.has(index)
}

fn Worksite.has_switches_for(self, index: Size) -> Bool {
  line = @lines[index]
  (line.starts_on is none or @switches.has(Mouth { line: index, is_start: true }))
    and (line.ends_on is none or @switches.has(Mouth { line: index, is_start: false }))
}

// The ends of the lines that need a switch on this one.
fn Worksite.mouths_on(self, host: Size) -> List<Mouth> {
  var mouths = List<Mouth>()
  for index, line in @lines {
    if @footing.is_apart(index) { continue }
    if line.starts_on == host { mouths.push(Mouth { line: index, is_start: true }) }
    if line.ends_on == host { mouths.push(Mouth { line: index, is_start: false }) }
  }

  mouths
}

fn Worksite.trail_of(self, index: Size) -> Trail { nudged(@lines[index].trail, @bench.ground.room) }

// A side line's trail, leading away from this end of it.
fn Worksite.trail_from(self, mouth: Mouth) -> Trail {
  if mouth.is_start { @trail_of(mouth.line) } else { @trail_of(mouth.line).reversed() }
}

fn Worksite.ring_course(self, index: Size, attempt: Size) -> Course {
  busy = @mouths_on(index).map(mouth => @trail_from(mouth).first())
  Course {
    trail: ring_from_good_start(@trail_of(index), busy, @bench.ground, attempt),
    finish: :ring,
  }
}

fn Worksite.open_course(self, index: Size) -> Course {
  var trail = @trail_of(index)
  var start = @switches.get(Mouth { line: index, is_start: true })
  var end = @switches.get(Mouth { line: index, is_start: false })

  // A link that got only its second switch is built from that one.
  if start is none and end is not none {
    (start, end) = (end, none)
    trail = trail.reversed()
  }

  trail = @led_from(start, trail)
  finish = @finish_for(index, end)
  if finish is :own_switch(_) { return Course { trail, start, finish } }
  Course { trail: @led_from(end, trail.reversed()).reversed(), start, finish }
}

// `end` is the spare end of the switch that the line is heading for, if it has one.
fn Worksite.finish_for(self, index: Size, end: Pose?) -> Finish {
  if @lines[index].is_ring { return :ring }
  if @mouths_on(index).find(Mouth { line: index, is_start: false }) is some(junction) {
    return :own_switch(junction)
  }

  if end is some(spare) { :at(spare.reversed()) } else { :anywhere }
}

// Makes a trail start at its switch, or else at the first place where there's space for track.
fn Worksite.led_from(self, spare: Pose?, trail: Trail) -> Trail {
  if spare is some(pose) { from_switch(trail, pose) } else { trimmed(trail, @bench.ground) }
}

fn Worksite.junction(self, mouth: Mouth, host: Size, trail: Trail) -> Junction {
  branch = @trail_from(mouth)

  // A reversing loop's junction is on its stem, and not at the end that comes back to it.
  stem = if mouth.line == host { trail.reversed().from(smallest_loop)?.reversed() } else { none }
  Junction { at: (stem else trail).nearest(branch.first()), branch }
}

// How many curves a line is likely to need, beyond those that it has kept.
fn Worksite.curves_for(self, index: Size) -> F64 {
  kept = @kept_in(index).count(piece => piece.rail().turn != 0.0)
  max(@lines[index].trail.turning_left()[0] / curve_degrees - F64(kept), 0.0)
}
