// Builds a line on to its kept track: it lays what's missing at either end, and finds a switch for
// each side line.
import ./bases { Base }
import ./bench { Bench }
import ./course { Course, Junction, from_switch, lead_into, widest_stray }
import ./fit { Fit, passes_all }
import ./geometry { Point, Pose }
import ./pieces { End, Piece, backward, finish_of, start_of }
import ./search { Fork }
import ./starts { trimmed }
import ./toy_box { Play }
import ./trail { Trail }

// The side line at a junction. If it was kept, `old_ends` has where this end of it lay.
pub data Siding { old_ends: List<Pose> }

type Works {
  base: Base,
  // This is for the whole line, and there's a siding for each of its junctions.
  course: Course,
  sidings: List<Siding>,
  bench: Bench,
  // The track so far, in order. There's a break after each chain but the last.
  chains: List<List<Piece>>,
  // The spare end of the switch for each junction that has one.
  spares: Map<Size, Pose> = Map(),
}

// The base's track has to be on the bench's floor already, and out of its stock.
pub fn build_on(base: Base, course: Course, sidings: [Siding], bench: Bench) -> Fit {
  var works = Works { base, course, sidings, bench, chains: base.chains }
  for junction in 0..sidings.size { works.find_old_switch(junction) }
  for junction in 0..sidings.size { works.find_free_switch(junction) }
  works.lay_start()
  works.lay_finish()

  pieces = works.chains.flat_map(chain => chain)
  Fit {
    pieces,
    forks: works.spares.map((junction, spare) => fork_at(spare, junction, pieces)),
    is_whole: works.is_joined_up() and passes_all(pieces, course.marks),
  }
}

fn fork_at(spare: Pose, junction: Size, pieces: [Piece]) -> Fork {
  piece = pieces.find_where(it => it.end(:spare) is some(end) and end.at.distance(spare.at) < 0.001)
    else panic("a switch that's in use is never lifted")
  Fork { junction, piece, spare }
}

fn Works.start(self) -> Pose { start_of(@chains[0]) }
fn Works.finish(self) -> Pose { finish_of(@chains[@chains.size - 1]) }

// Whether track that finishes in one pose is joined to track that starts in the other.
fn Works.leads_to(self, from: Pose, to: Pose) -> Bool { @bench.play.allows(from, to.reversed()) }

// Where the line has to finish, unless that's anywhere or at a switch that it hasn't got.
fn Works.target(self) -> Pose? {
  match @course.finish {
    :anywhere => none
    :ring => @start()
    :at(pose) => pose
    :own_switch(junction) => @spares.get(junction)?.reversed()
  }
}

fn Works.is_joined_up(self) -> Bool {
  @chains.size == 1
    and (@course.start.map(spare => @leads_to(spare, @start())) else true)
    and (@target().map(target => @leads_to(@finish(), target)) else true)
}

// The spare ends of its switches that no junction has been given.
fn Works.unused_spares(self) -> List<Pose> {
  used = @spares.values()
  @chains
    .flat_map(chain => chain.filter_map(piece => piece.end(:spare)))
    .filter(spare => used.all(other => other.at.distance(spare.at) > 0.001))
}

// How poorly a switch would lead into a junction's side line, as a distance.
fn Works.miss(self, junction: Size, spare: Pose) -> F64 {
  lead_into(@course.junctions[junction].branch, spare).1
}

// A kept side line stays with its switch, unless it now meets this line somewhere else.
fn Works.find_old_switch(edit self, junction: Size) {
  spare = @unused_spares().first_where(it => {
    @sidings[junction].old_ends.any(end => Play.worn.allows(it, end))
  }) else return

  if @miss(junction, spare) < 2.0 * widest_stray { @spares[junction] = spare }
}

// A switch whose line was rubbed out may serve a new one.
fn Works.find_free_switch(edit self, junction: Size) {
  if @spares.has(junction) { return }
  spare = @unused_spares()
      .filter(it => @bench.ground.end_meeting(it, @bench.play) is none)
      .min_by(it => @miss(junction, it))
    else return
  if @miss(junction, spare) < widest_stray { @spares[junction] = spare }
}

// Whether this end of the line needs no more track. `tip` is where its trail ends.
fn Works.is_settled(self, end: End, tip: Point) -> Bool {
  is_mark = @course.marks.any(mark => mark.distance(tip) < 100.0)
  @base.settled.has(end) and (not is_mark or passes_all(@base.pieces(), [tip]))
}

fn Works.lay_start(edit self) {
  trail = @course.trail
  if @course.start is not none or @course.finish == :ring { return }
  if @is_settled(:entry, trail.first()) { return }

  // It's searched outward from the kept end, and then turned round.
  section = trail.points[..=trail.place_of(@start())].reversed()
  pieces = backward(@carry_on(@start().reversed(), section))
  @bench.lay(pieces)
  @chains[0] = pieces + copy @chains[0]
}

fn Works.lay_finish(edit self) {
  trail = @course.trail
  if @target() is not none or @is_settled(:exit, trail.last()) { return }
  pieces = @carry_on(@finish(), trail.points[trail.place_of(@finish())..])
  @bench.lay(pieces)
  @chains[@chains.size - 1].extend(pieces)
}

// The most track that will go from a dead end along a section of the line.
fn Works.carry_on(edit self, from: Pose, section: [Point]) -> List<Piece> {
  if section.size < 2 { return [] }
  clear = trimmed(Trail { points: section.reversed() }, @bench.ground).reversed()
  (course, junctions) = @course_along(from_switch(clear, from), from, section)
  found = @bench.fit_without([], course)
  for fork in found.forks { @spares[junctions[fork.junction]] = fork.spare }
  found.pieces
}

// The course for a section of the line, and the indexes of the junctions that it's to serve.
fn Works.course_along(self, trail: Trail, from: Pose, section: [Point]) -> (Course, List<Size>) {
  places = @course.junctions.map(junction => @course.trail.points[junction.at])
  waiting = List
    .filled_by(places.size, i => Size(i))
    .filter(i => not @spares.has(i) and section.has(places[i]))
  course = Course {
    trail,
    start: from,
    junctions: waiting.map(i => Junction { ..@course.junctions[i], at: trail.nearest(places[i]) }),
    marks: section.filter(point => @course.marks.has(point)),
    curves_to_save: @course.curves_to_save,
  }

  (course, waiting)
}
