// A plan that's under way: the track so far, what's left in the box, and the course for each line.
import ./course { Course, Finish, Junction, from_switch }
import ./fit { Fit, fit, reaches }
import ./footprint { Ground }
import ./geometry { Pose }
import ./lines { Line, smallest_loop }
import ./pieces { Piece, curve_degrees, length_of }
import ./room { Room }
import ./search { Effort }
import ./starts { beyond, nudged, ring_from_good_start, trimmed }
import ./toy_box { Play }
import ./trail { Trail }

// One end of a side line, by the line's index.
pub data Mouth { line: Size, is_start: Bool }

pub data Worksite {
  lines: List<Line>,
  ground: Ground,
  stock: List<Int>,
  play: Play,
  // The spare ends of the switches that have been laid.
  switches: Map<Mouth, Pose> = Map(),
}

// Whether the track comes within 25 cm of all of a line that's on bare floor.
pub spec fn covers(pieces: [Piece], line: Line, room: Room) -> Bool {
  every point in line.trail.points {
    if room.is_bare_floor(point) { reaches(pieces, point) }
  }
}

// Each round starts a ring from new places, since one that won't close from here may from there.
pub fn Worksite.best_fit(self, index: Size, effort: Effort, round: Size) -> Fit {
  claim if result.is_whole { covers(result.pieces, @lines[index], @ground.room) }

  bare = if @lines[index].is_ring { @ring_course(index, 2 * round) } else { @open_course(index) }
  first = @fit_along(bare, index, effort)
  if first.is_whole { return first }
  other = if @lines[index].is_ring {
    @ring_course(index, 2 * round + 1)
  } else {
    // A line that no switch holds in place may do better beyond whatever stopped it.
    if bare.start is not none { return first }
    Course { ..bare, trail: beyond(bare.trail, length_of(first.pieces), @ground) else return first }
  }

  second = @fit_along(other, index, effort)
  if second.is_whole or length_of(second.pieces) > length_of(first.pieces) { second } else { first }
}

// Adds to a bare course what every course for this line has to do, and searches it.
fn Worksite.fit_along(self, bare: Course, index: Size, effort: Effort) -> Fit {
  claim if result.is_whole { covers(result.pieces, @lines[index], @ground.room) }

  course = Course {
    ..bare,
    junctions: @mouths_on(index).map(mouth => @junction(mouth, index, bare.trail)),
    marks: @lines[index].trail.points.filter(point => @ground.room.is_bare_floor(point)),
    curves_to_save: @lines[index + 1..].sum(curves_for),
  }

  fit(course, @ground, @stock, @play, effort)
}

pub fn Worksite.add(edit self, index: Size, found: Fit) {
  @ground.cover(found.pieces)
  for piece in found.pieces { @stock[Int(piece.shape.kind)] -= 1 }
  mouths = @mouths_on(index)
  for fork in found.forks { @switches[mouths[fork.junction]] = fork.spare }
}

pub fn Worksite.has_switches_for(self, index: Size) -> Bool {
  line = @lines[index]
  (line.starts_on is none or @switches.has(Mouth { line: index, is_start: true }))
    and (line.ends_on is none or @switches.has(Mouth { line: index, is_start: false }))
}

// The ends of the lines that need a switch on this one.
fn Worksite.mouths_on(self, host: Size) -> List<Mouth> {
  var mouths = List<Mouth>()
  for index, line in @lines {
    if line.starts_on == host { mouths.push(Mouth { line: index, is_start: true }) }
    if line.ends_on == host { mouths.push(Mouth { line: index, is_start: false }) }
  }

  mouths
}

fn Worksite.trail_of(self, index: Size) -> Trail { nudged(@lines[index].trail, @ground.room) }

// A side line's trail, leading away from this end of it.
fn Worksite.trail_from(self, mouth: Mouth) -> Trail {
  if mouth.is_start { @trail_of(mouth.line) } else { @trail_of(mouth.line).reversed() }
}

fn Worksite.ring_course(self, index: Size, attempt: Size) -> Course {
  busy = @mouths_on(index).map(mouth => @trail_from(mouth).first())
  Course { trail: ring_from_good_start(@trail_of(index), busy, @ground, attempt), finish: :ring }
}

fn Worksite.open_course(self, index: Size) -> Course {
  var trail = @trail_of(index)
  var start = @switches.get(Mouth { line: index, is_start: true })
  var end = @switches.get(Mouth { line: index, is_start: false })

  // A link that got only its second switch is built from that one.
  if start is none and end is not none {
    (start, end) = (end, none)
    trail = trail.reversed()
  }

  trail = @led_from(start, trail)
  if @mouths_on(index).find(Mouth { line: index, is_start: false }) is some(junction) {
    return Course { trail, start, finish: :own_switch(junction) }
  }

  finish = if end is some(spare) { Finish.at(spare.reversed()) } else { Finish.anywhere }
  Course { trail: @led_from(end, trail.reversed()).reversed(), start, finish }
}

// Makes a trail start at its switch, or else at the first place where there's space for track.
fn Worksite.led_from(self, spare: Pose?, trail: Trail) -> Trail {
  if spare is some(pose) { from_switch(trail, pose) } else { trimmed(trail, @ground) }
}

fn Worksite.junction(self, mouth: Mouth, host: Size, trail: Trail) -> Junction {
  branch = @trail_from(mouth)

  // A reversing loop's junction is on its stem, and not at the end that comes back to it.
  stem = if mouth.line == host { trail.reversed().from(smallest_loop)?.reversed() } else { none }
  Junction { at: (stem else trail).nearest(branch.first()), branch }
}

fn curves_for(line: Line) -> F64 { line.trail.turning_left()[0] / curve_degrees }
