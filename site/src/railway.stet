// What the page shows: a plan that's been laid out of the box, with a verdict on each line.
import ./berths { DeadEnd, turntable_at }
import ./ends { DrawnEnd, Obstacle }
import ./geometry { Point, Pose }
import ./layout { Layout, Tip, entry_of, exit_of }
import ./pieces { Piece, length_of }
import ./planner { Role, Run }
import ./requests { requests_for }
import ./room { Room }
import ./toy_box { ToyBox }
import ./yard { Yard, has_place, is_tidy }

// A loop is closed, a link is linked, and a line that has a dead end is just laid.
pub type Outcome = closed | linked | laid | unfinished | lacks_switch

// The track for one line, which is `size` pieces of the layout, from `first` on. For a ring,
// `missing` is the length of its line that has no track.
pub data Stretch { role: Role, first: Size, size: Size, outcome: Outcome, missing: F64 = 0.0 }

pub fn Stretch.is_done(self) -> Bool { @outcome is :closed | :linked | :laid }

// Whether the joints on the floor bear out what's said of a line.
spec fn is_earned(stretch: Stretch, layout: Layout) -> Bool {
  if stretch.outcome is :unfinished | :lacks_switch { return not stretch.is_done() }
  last = Size.of(stretch.first + Int(stretch.size) - 1) else return false
  stretch.size > 0 and match (stretch.outcome, stretch.role) {
    (:closed, :ring) => layout.closes_loop(stretch.first, last)
      and layout.joints.get(exit_of(last)) == entry_of(stretch.first)
    (:closed, :reversing_loop) => layout.closes_loop(stretch.first, last)
    (:closed, :looped_branch) =>
      layout.closes_loop(stretch.first, last) and layout.branches_off(stretch.first, last)
    (:linked, :link) => layout.links_up(stretch.first, last)
    (:laid, :branch) => layout.branches_off(stretch.first, last)
    (:laid, :open_line) => layout.is_unbroken(stretch.first, last)
    else => false
  }
}

// Whether each of its requests is within 5 cm of where it was drawn, and it has one if it has a
// turntable.
spec fn is_asked_for(end: DeadEnd, requested: [Point?]) -> Bool {
  (end.berth != :turntable or end.is_wanted())
    and (every i in end.requests {
      requested.get(i) is some(some(tip)) and end.drawn.distance(tip) <= 50.0
    })
}

pub type Railway {
  pub readonly room: Room,
  pub readonly layout: Layout,
  pub readonly stretches: List<Stretch>,
  // The points of each stretch's line, as they were when it was planned.
  pub readonly drawn: List<List<Point>>,
  pub readonly dead_ends: List<DeadEnd>,
  // What keeps the track from the dead ends that were drawn.
  pub readonly obstacles: List<Obstacle>,
}
  // Whatever the search believed, only the joints on the floor make a line closed, linked or laid.
  claim every stretch in @stretches { is_earned(stretch, @layout) }

// Where one run's pieces are in the layout.
data Place { first: Size, size: Size }

// Whether the pieces at a place are the first of those that were proposed, and are all of them
// unless the next had to be refused.
spec fn shows(place: Place, proposed: [Piece], laid: [Piece], box: ToyBox, room: Room) -> Bool {
  Place { first, size } = place
  size <= proposed.size
    and first + size <= laid.size
    and identical(laid[first..first + size], proposed[..size])
    and (size == proposed.size or is_refused(proposed[size], laid[..first + size], box, room))
}

spec fn extends(longer: [Piece], shorter: [Piece]) -> Bool {
  shorter.size <= longer.size and identical(longer[..shorter.size], shorter)
}

spec fn is_refused(piece: Piece, before: [Piece], box: ToyBox, room: Room) -> Bool {
  kind = piece.shape.kind
  before.count(other => other.shape.kind == kind) >= box.count(kind)
    or not has_place(piece, before, room)
}

// The runs may have been planned for another box or room, since a new search takes a moment.
// `requested` are the tips of the strokes at which turntables were asked for, or none for one that
// waits.
pub fn Railway.new(runs: [Run], box: ToyBox, room: Room, requested: [Point?]) -> Railway {
  claim identical(result.layout.box, box)

  // No piece, not even a turntable, is on a wall, the furniture or another piece.
  claim is_tidy(result.layout.pieces, room)

  // Each run gets a stretch, and its pieces are on the floor whether it's whole or only partial.
  claim result.stretches.size == runs.size
  claim every i, stretch in result.stretches {
    place = Place { first: stretch.first, size: stretch.size }
    stretch.role == runs[i].role and shows(place, runs[i].pieces, result.layout.pieces, box, room)
  }

  // A line is done only if the search finished it, and all of it went down.
  claim every i, stretch in result.stretches {
    if stretch.is_done() { runs[i].is_whole and stretch.size == runs[i].pieces.size }
  }

  // Nor is it done if furniture or a wall is in the way of a dead end.
  claim every i, stretch in result.stretches {
    if stretch.is_done() {
      every end in runs[i].ends { end.obstacles.is_empty() }
    }
  }

  // A turntable is laid, or left out, only where one was asked for.
  claim every end in result.dead_ends { is_asked_for(end, requested) }

  var yard = Yard(box, room)
  places = lay_runs(edit yard, runs)
  ends = List.filled_by(runs.size, i => ends_of(runs[i], places[i], yard.layout)).flat_map(it => it)
  dead_ends = lay_turntables(edit yard, ends, requested)
  layout = yard.layout

  stretches = List.filled_by(runs.size, i => judged(runs[i], places[i], layout))
  met = runs.flat_map(run => run.ends).flat_map(end => end.obstacles)
  obstacles = Obstacle.all.filter(it => met.has(it))
  Railway { room, layout, stretches, drawn: runs.map(run => run.drawn), dead_ends, obstacles }
}

fn lay_runs(edit yard: Yard, runs: [Run]) -> List<Place> {
  spec box = old yard.layout.box
  spec room = old yard.ground.room
  claim identical(yard.layout.box, box) and identical(yard.ground.room, room)
  claim result.size == runs.size
  claim every i, place in result { shows(place, runs[i].pieces, yard.layout.pieces, box, room) }

  var places = List<Place>()
  for run in runs { places.push(lay_run(edit yard, run.pieces)) }
  places
}

// Lays pieces until one is refused.
fn lay_run(edit yard: Yard, pieces: [Piece]) -> Place {
  claim identical(yard.layout.box, old yard.layout.box)
  claim identical(yard.ground.room, old yard.ground.room)
  claim extends(yard.layout.pieces, old yard.layout.pieces)
  claim shows(result, pieces, yard.layout.pieces, yard.layout.box, yard.ground.room)

  first = yard.layout.pieces.size
  for size, piece in pieces {
    invariant identical(yard.layout.pieces, old yard.layout.pieces + pieces[..size])

    if not yard.lay(piece) { return Place { first, size } }
  }

  Place { first, size: pieces.size }
}

fn judged(run: Run, place: Place, layout: Layout) -> Stretch {
  claim result.role == run.role and result.first == place.first and result.size == place.size
  claim is_earned(result, layout)
  claim if result.is_done() { run.is_whole and place.size >= run.pieces.size }
  claim if result.is_done() { not run.is_blocked() }

  Place { first, size } = place
  missing = run.missing + length_of(run.pieces[size..])
  Stretch { role: run.role, first, size, outcome: judge(run, first, size, layout), missing }
}

fn judge(run: Run, first: Size, size: Size, layout: Layout) -> Outcome {
  if size == 0 or size < run.pieces.size { return :unfinished }
  if run.lacks_switch { return :lacks_switch }
  if not run.is_whole or run.is_blocked() { return :unfinished }
  last = first + size - 1
  is_loop = layout.closes_loop(first, last)
  match run.role {
    :ring if is_loop and layout.joints.get(exit_of(last)) == entry_of(first) => :closed
    :reversing_loop if is_loop => :closed
    :looped_branch if is_loop and layout.branches_off(first, last) => :closed
    :link if layout.links_up(first, last) => :linked
    :branch if layout.branches_off(first, last) => :laid
    :open_line if layout.is_unbroken(first, last) => :laid
    else => :unfinished
  }
}

// An unfinished line has its dead ends only where they were drawn, unless a kept turntable is
// there.
fn ends_of(run: Run, place: Place, layout: Layout) -> List<DeadEnd> {
  claim every end in result { end.berth != :turntable }

  if not run.is_whole or place.size == 0 or place.size < run.pieces.size {
    return run.ends.map(end => {
      kept_berth(end) else DeadEnd { pose: end.pose, drawn: end.pose.at, berth: :unfinished }
    })
  }

  loose_tips(run.role, place).filter(tip => not layout.joints.has(tip)).filter_map(tip => {
    pose = try layout.pose(tip)
    drawn = run.ends.first_where(end => end.end == tip.end) else DrawnEnd { end: tip.end, pose }
    kept_berth(drawn) else DeadEnd { pose, drawn: drawn.pose.at, berth: :free }
  })
}

fn kept_berth(end: DrawnEnd) -> DeadEnd? {
  pose = (try end.kept_turntable).start
  DeadEnd { pose, drawn: end.pose.at, berth: :free, has_kept_turntable: true }
}

// The ends at which a line was meant to stop.
fn loose_tips(role: Role, place: Place) -> List<Tip> {
  Place { first, size } = place
  match role {
    :open_line => [entry_of(first), exit_of(first + size - 1)]
    :branch => [exit_of(first + size - 1)]
    :reversing_loop => [entry_of(first)]
    :ring | :looped_branch | :link => []
  }
}

fn lay_turntables(edit yard: Yard, ends: [DeadEnd], requested: [Point?]) -> List<DeadEnd> {
  proved require every end in ends { end.berth != :turntable }
  claim identical(yard.layout.box, old yard.layout.box)
  claim identical(yard.ground.room, old yard.ground.room)
  claim extends(yard.layout.pieces, old yard.layout.pieces)
  claim every end in result { is_asked_for(end, requested) }

  var dead_ends = ends
    .map(end => DeadEnd { ..end, requests: requests_for(end, ends, requested) })
    .filter(end => end.berth == :free or end.is_wanted())

  // The kept ones have first call on the box and the floor.
  for is_kept in [true, false] {
    for edit end in dead_ends {
      is_due = end.berth == :free and end.is_wanted() and end.has_kept_turntable == is_kept
      if is_due and yard.lay(turntable_at(end.pose)) { end.berth = :turntable }
    }
  }

  for edit end in dead_ends {
    if end.berth != :free { continue }
    if yard.layout.spare(:turntable) == 0 { end.berth = :none_left }
    if not yard.has_space(turntable_at(end.pose)) { end.berth = :no_space }
  }

  dead_ends
}

// Whether the page can say that the drawing fits.
pub fn Railway.is_complete(self) -> Bool {
  claim result == (@stretches.size > 0 and (every stretch in @stretches { stretch.is_done() }))

  not @stretches.is_empty() and @stretches.all(stretch => stretch.is_done())
}

// The two ends of a ring that didn't close.
pub fn Railway.gap(self, stretch: Stretch) -> (Point, Point)? {
  if stretch.role != :ring or stretch.is_done() or stretch.size == 0 { return none }
  last = stretch.first + stretch.size - 1
  if @layout.closes_loop(stretch.first, last) { return none }
  from = try @layout.pose(exit_of(last))
  to = try @layout.pose(entry_of(stretch.first))
  (from.at, to.at)
}
