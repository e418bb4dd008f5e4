// Builds a line on to its kept track: it lays what's missing at either end, and finds a switch for
// each side line.
import ./bases { Base }
import ./bench { Bench }
import ./course { Course, Junction, from_switch, lead_into, widest_stray }
import ./fit { Fit, passes_all, reaches }
import ./geometry { Point, Pose }
import ./pieces { End, Piece, backward, finish_of, start_of }
import ./search { Fork }
import ./splice { Need, splices_for }
import ./starts { trimmed }
import ./toy_box { Play }
import ./trail { Trail }

// A free switch that leads this well into a side line, in millimeters, is tried before a new one.
const handy_miss = 150.0

// New track isn't led to or from an end that's further than this from the line.
const widest_detour = 300.0

const no_track = Fit { pieces: [], forks: [], is_whole: false }

// A line that has a stake in the work, by its index. `setbacks` is how many tries have left it
// unfinished. For a side line that was kept, `old_ends` has where this end of it lay.
pub data Party { line: Size, may_lift: Bool, setbacks: Size, old_ends: List<Pose> = [] }

// A section of the line that needs track between two poses, once these pieces are lifted.
data Gap { from: Pose, to: Pose, section: List<Point>, lifted: List<Piece> }

// The track that was found for a section, and the line's junctions that its forks are numbered by.
data Attempt { found: Fit, junctions: List<Size> }

type Works {
  owner: Party,
  base: Base,
  // This is for the whole line, and there's a side line for each of its junctions.
  course: Course,
  sidings: List<Party>,
  bench: Bench,
  // The loose pieces that other track has taken the space of, so that they have to be lifted.
  crowded: List<Piece>,
  // The track so far, in order. There's a break after each chain but the last.
  chains: List<List<Piece>>,
  // The spare end of the switch for each junction that has one.
  spares: Map<Size, Pose> = Map(),
  lifted_for: List<Size> = [],
  missing: F64 = 0.0,
}

// The base's track has to be out of the bench's stock already, and on its floor unless it's loose.
pub fn build_on(base: Base, owner: Party, course: Course, sidings: [Party], bench: Bench) -> Fit {
  claim if result.is_whole {
    every mark in course.marks { reaches(result.pieces, mark) }
  }

  crowded = base.loose.filter(piece => not bench.ground.has_space([piece]))
  var works = Works { owner, base, course, sidings, bench, crowded, chains: base.chains }
  works.bench.ground.cover(base.loose)
  for junction in 0..sidings.size { works.find_old_switch(junction) }
  for junction, siding in sidings {
    if siding.setbacks == 0 { works.find_free_switch(junction, handy_miss) }
  }

  works.lay_start()
  works.lay_between()
  if course.finish is :own_switch(own) and not works.is_ahead(own) { works.find_switch(own) }
  works.lay_finish()
  for junction in 0..sidings.size { works.find_switch(junction) }

  pieces = works.chains.flat_map(chain => chain)
  Fit {
    pieces,
    forks: works.spares.map((junction, spare) => fork_at(spare, junction, pieces)),
    is_whole: works.is_joined_up()
      and not pieces.any(piece => crowded.has(piece))
      and passes_all(pieces, course.marks),
    missing: works.missing,
    lifted_for: works.lifted_for,
  }
}

fn fork_at(spare: Pose, junction: Size, pieces: [Piece]) -> Fork {
  piece = pieces.find_where(it => it.end(:spare) is some(end) and are_one(end, spare))
    else panic("a switch that's in use is never lifted")
  Fork { junction, piece, spare }
}

// Turning a piece round moves its ends by a rounding error.
fn are_one(a: Pose, b: Pose) -> Bool { a.at.distance(b.at) < 0.001 }

fn Works.start(self) -> Pose { start_of(@chains[0]) }
fn Works.finish(self) -> Pose { finish_of(@chains[@chains.size - 1]) }

// Whether track that finishes in one pose is joined to track that starts in the other.
fn Works.leads_to(self, from: Pose, to: Pose) -> Bool { @bench.play.allows(from, to.reversed()) }

// Where the line has to finish, unless that's anywhere or at a switch that it hasn't got.
fn Works.target(self) -> Pose? {
  match @course.finish {
    :anywhere => none
    :ring => @start()
    :at(pose) => pose
    :own_switch(junction) => @spares.get(junction)?.reversed()
  }
}

fn Works.is_joined_up(self) -> Bool {
  @chains.size == 1
    and (@course.start.map(spare => @leads_to(spare, @start())) else true)
    and (@target().map(target => @leads_to(@finish(), target)) else true)
}

// The spare ends of its switches that no junction has been given.
fn Works.unused_spares(self) -> List<Pose> {
  used = @spares.values()
  @chains
    .flat_map(chain => chain.filter_map(piece => piece.end(:spare)))
    .filter(spare => used.all(other => not are_one(other, spare)))
}

// How poorly a switch would lead into a junction's side line, as a distance.
fn Works.miss(self, junction: Size, spare: Pose) -> F64 {
  lead_into(@course.junctions[junction].branch, spare).1
}

// A kept side line stays with its switch. So does one that has given way, unless it now meets this
// line somewhere else.
fn Works.find_old_switch(edit self, junction: Size) {
  spare = @unused_spares().first_where(it => {
    @sidings[junction].old_ends.any(end => Play.worn.allows(it, end))
  }) else return

  is_joined = @bench.ground.end_meeting(spare, @bench.play) is not none
  if is_joined or @miss(junction, spare) < 2.0 * widest_stray { @spares[junction] = spare }
}

// A switch whose line was rubbed out may serve a new one.
fn Works.find_free_switch(edit self, junction: Size, widest_miss: F64) {
  if @spares.has(junction) { return }
  spare = @unused_spares()
      .filter(it => @bench.ground.end_meeting(it, @bench.play) is none)
      .min_by(it => @miss(junction, it))
    else return
  if @miss(junction, spare) < widest_miss { @spares[junction] = spare }
}

fn Works.find_switch(edit self, junction: Size) {
  if not @spares.has(junction) and @sidings[junction].may_lift { @splice_in(junction) }
  @find_free_switch(junction, widest_stray)
}

// Each time that a side line isn't finished, it gets the next best switch.
fn Works.splice_in(edit self, junction: Size) {
  Party { line, setbacks, .. } = copy @sidings[junction]
  branch = copy @course.junctions[junction].branch
  place = @place_of(junction)
  index = List.filled_by(@chains.size, i => i).min_by(i => nearest_in(@chains[i], place).1)
    else panic("there's always a chain")

  // A closed ring is opened on its far side, so that any row of its pieces can be lifted.
  var chain = copy @chains[index]
  if @course.finish == :ring and @is_joined_up() {
    far = (nearest_in(chain, place).0 + chain.size / 2) % chain.size
    chain = chain[far..] + chain[..far]
  }

  fixed = chain.filter(piece => @is_in_use(piece))
  need = Need { chain, fixed, line: @course.trail, marks: @course.marks, branch }
  found = splices_for(need, @bench, setbacks + 1)
  if found.is_empty() { return }
  splice = found[setbacks % found.size]
  @bench.lift(chain[splice.from..splice.to])
  @bench.lay(splice.laid)
  @chains[index] = chain[..splice.from] + splice.laid + chain[splice.to..]
  @spares[junction] = splice.spare
  @lifted_for.push(line)
}

// The index of the piece that's nearest to a point, and how far off it is.
fn nearest_in(chain: [Piece], point: Point) -> (Size, F64) {
  List
      .filled_by(chain.size, i => (Size(i), chain[i].middle().at.distance(point)))
      .min_by(it => it.1)
    else panic("a chain has pieces")
}

// Whether a junction is beyond the last of the track so far.
fn Works.is_ahead(self, junction: Size) -> Bool {
  @course.junctions[junction].at >= @course.trail.place_of(@finish())
}

// Whether this end of the line needs no more track along the section that's beyond it. It may, if
// furniture has been moved off that.
fn Works.is_settled(self, end: End, section: [Point]) -> Bool {
  @base.settled.has(end) and passes_all(@base.pieces(), @marks_on(section))
}

fn Works.marks_on(self, section: [Point]) -> List<Point> {
  section.filter(point => @course.marks.has(point))
}

fn Works.lay_start(edit self) {
  if @course.finish == :ring { return }
  if @course.start is some(spare) {
    if @leads_to(spare, @start()) { return }
    found = @meet(spare, 0, 0)
    if found.is_whole { @put_before(0, found.pieces) } else { @put_apart(found.pieces) }
  } else {
    // It's searched outward from the kept end, and then turned round.
    section = @section(0, @course.trail.place_of(@start())).reversed()
    if @is_settled(:entry, section) { return }
    @put_before(0, backward(@carry_on(@start().reversed(), section).pieces))
  }
}

// Joins each chain to the next, or carries it on as far as it will go.
fn Works.lay_between(edit self) {
  var chain: Size = 0
  while chain + 1 < @chains.size {
    if @reach_for(chain, chain + 1) {
      next = @chains.remove(chain + 1)
      @chains[chain].extend(next)
    } else {
      chain += 1
    }
  }
}

fn Works.lay_finish(edit self) {
  last = @chains.size - 1
  if @course.finish == :ring {
    // An open ring's track has to finish at a break, since that's where its gap is marked.
    if @reach_for(last, 0) and last > 0 {
      first = @chains.remove(0)
      @chains[last - 1].extend(first)
    }
  } else if @target() is some(target) {
    if not @leads_to(@finish(), target) { @finish_at(target) }
  } else {
    section = @section(@course.trail.place_of(@finish()), @course.trail.size() - 1)
    if @course.finish == :anywhere and @is_settled(:exit, section) { return }
    @put_after(last, @carry_on(@finish(), section).pieces)
  }
}

// Lays track from the finish of one chain toward the start of another, and says if it got there.
fn Works.reach_for(edit self, chain: Size, next: Size) -> Bool {
  from = finish_of(@chains[chain])
  if @leads_to(from, start_of(@chains[next])) { return true }
  found = @meet(from, @course.trail.place_of(from), next)
  @put_after(chain, found.pieces)
  @missing += found.missing
  found.is_whole
}

// Finds track from a pose, at this place on the trail, to the start of a chain. It lifts as few of
// that chain's pieces as it can, and none if it fails.
fn Works.meet(edit self, from: Pose, place: Size, chain: Size) -> Fit {
  pieces = copy @chains[chain]
  gaps = List.filled_by(@liftable(pieces) + 1, count => {
    to = pieces[count].start
    Gap { from, to, section: @section(place, @course.trail.place_of(to)), lifted: pieces[..count] }
  })

  (found, count) = @close(gaps)
  @chains[chain].remove_range(0, count)
  found
}

// Here it's the last chain's finish that has to be met, from a switch that's already down.
fn Works.finish_at(edit self, to: Pose) {
  last = @chains.size - 1
  pieces = copy @chains[last]
  gaps = List.filled_by(@liftable(backward(pieces)) + 1, count => {
    from = finish_of(pieces[..pieces.size - count])
    section = @section(@course.trail.place_of(from), @course.trail.size() - 1)
    Gap { from, to, section, lifted: pieces[pieces.size - count..] }
  })

  (found, count) = @close(gaps)
  @chains[last].truncate(pieces.size - count)
  @put_after(last, found.pieces)
}

fn Works.liftable(self, chain: [Piece]) -> Size {
  if @owner.may_lift { @base.liftable(chain, piece => @is_in_use(piece)) } else { 0 }
}

// Whether it's a switch that has a side line, or is promised to one.
fn Works.is_in_use(self, piece: Piece) -> Bool {
  spare = piece.end(:spare) else return false
  @spares.any((_, other) => are_one(spare, other))
    or @bench.ground.end_meeting(spare, @bench.play) is not none
}

// Finds track for the first of these gaps that it can close, and gives that one's index. If there's
// none, it gives the best partial track for the first.
fn Works.close(edit self, gaps: [Gap]) -> (Fit, Size) {
  first = @attempt_at(gaps[0])
  least = gaps.find_where(gap => @crowded_in(gap) == @crowded_in(gaps[gaps.size - 1])) else 0
  if least == 0 and first.found.is_whole { return (@accept(first), 0) }
  for index in max(least, 1)..gaps.size {
    attempt = @attempt_at(gaps[index])
    if not attempt.found.is_whole { continue }
    @bench.lift(gaps[index].lifted)
    @lifted_for.push(@owner.line)
    return (@accept(attempt), index)
  }

  (@accept(first), 0)
}

fn Works.crowded_in(self, gap: Gap) -> Int { gap.lifted.count(piece => @crowded.has(piece)) }

fn Works.attempt_at(self, gap: Gap) -> Attempt {
  Gap { from, to, section, lifted } = gap
  drawn = Trail { points: if section.size < 2 { [from.at, to.at] } else { section } }
  trail = from_switch(from_switch(drawn, from).reversed(), to.reversed()).reversed()
  @attempt(Course { trail, start: from, finish: :at(to), eases_last_joint: true }, section, lifted)
}

// Finds the most track that will go from a dead end along a section of the line.
fn Works.carry_on(edit self, from: Pose, section: [Point]) -> Fit {
  if section.size < 2 { return no_track }
  clear = trimmed(Trail { points: section.reversed() }, @bench.ground).reversed()
  var bare = Course { trail: from_switch(clear, from), start: from }

  // A reversing loop that has yet to get its switch comes back to one in the new track.
  if @course.finish is :own_switch(own) and section.has(@course.trail.last()) {
    place = @waiting_on(section).find(own)
    if place is some(junction) {
      bare.trail = from_switch(Trail { points: section }, from)
      bare.finish = :own_switch(junction)
    }
  }

  @accept(@attempt(bare, section, []))
}

// The trail's points from one place to another, which on a ring may be past its start.
fn Works.section(self, from: Size, to: Size) -> List<Point> {
  points = @course.trail.points
  if from <= to { return points[from..=to] }
  if @course.finish == :ring { points[from..] + points[1..=to] } else { [] }
}

fn Works.place_of(self, junction: Size) -> Point {
  @course.trail.points[@course.junctions[junction].at]
}

// The junctions on a section that have no switch yet.
fn Works.waiting_on(self, section: [Point]) -> List<Size> {
  List
    .filled_by(@sidings.size, i => Size(i))
    .filter(i => not @spares.has(i) and section.has(@place_of(i)))
}

// Adds to a section's bare course what the line asks of that section, and searches it.
fn Works.attempt(self, bare: Course, section: [Point], lifted: [Piece]) -> Attempt {
  // A kept line that's now read as two sticks out of this one, and nothing was drawn from there.
  ends = [bare.trail.first(), bare.trail.last()]
  if ends.any(end => @course.trail.distance(end) > widest_detour) {
    return Attempt { found: no_track, junctions: [] }
  }

  waiting = @waiting_on(section)
  course = Course {
    ..bare,
    junctions: waiting.map(i => {
      Junction { at: bare.trail.nearest(@place_of(i)), branch: @course.junctions[i].branch }
    }),
    marks: @marks_on(section),
    curves_to_save: @course.curves_to_save,
  }

  Attempt { found: @bench.search_without(lifted, course), junctions: waiting }
}

fn Works.accept(edit self, attempt: Attempt) -> Fit {
  for fork in attempt.found.forks { @spares[attempt.junctions[fork.junction]] = fork.spare }
  attempt.found
}

fn Works.put_before(edit self, chain: Size, pieces: [Piece]) {
  @bench.lay(pieces)
  @chains[chain] = pieces + copy @chains[chain]
}

fn Works.put_after(edit self, chain: Size, pieces: [Piece]) {
  @bench.lay(pieces)
  @chains[chain].extend(pieces)
}

// This is for track from the line's first switch that doesn't reach what was kept.
fn Works.put_apart(edit self, pieces: [Piece]) {
  @bench.lay(pieces)
  if not pieces.is_empty() { @chains.insert(0, pieces) }
}
