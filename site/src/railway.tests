import ./berths { Berth }
import ./brief { brief_for }
import ./doodles
import ./examples { Example }
import ./family { Family }
import ./pieces { Shape, chain }
import ./room { Block, large_room, large_room_with }
import ./ruler { Wood, miss, stray }
import ./toy_box { Play, family_box, holding }
import ./trail

fn run_of(role: Role, shape: Shape, count: Size, x: F64) -> Run {
  start = Pose { at: Point { x, y: 500.0 } }
  Run { role, pieces: chain(start, List.filled(count, shape)), is_whole: true }
}

fn circle(count: Size) -> Run {
  run_of(:ring, Shape { kind: :large_curve, side: :right }, count, 500.0)
}

// It's 432 mm long.
fn siding(x: F64) -> Run { run_of(:open_line, Shape { kind: :long_straight }, 2, x) }

fn berths(x: F64, box: ToyBox, requested: [F64]) -> List<Berth> {
  points = requested.map(at => some(Point { x: at, y: 500.0 }))
  Railway([siding(x)], box, large_room, points).dead_ends.map(end => end.berth)
}

test "a loop that the search calls whole isn't closed unless its ends meet" {
  expect Railway([circle(8)], family_box(), large_room, []).stretches[0].outcome == :closed

  open = Railway([circle(6)], family_box(), large_room, [])
  expect open.stretches[0].outcome == :unfinished
  (from, to) = open.gap(open.stretches[0]) else panic("there should be a gap")
  expect from.distance(to).is_near(285.67, 0.01)
}

test "a loop whose ends meet isn't closed if it leaves out part of its stroke" {
  short_cut = Railway([Run { ..circle(8), is_whole: false }], family_box(), large_room, [])
  expect short_cut.stretches[0].outcome == :unfinished
  expect short_cut.gap(short_cut.stretches[0]) is none
}

// The verdicts on a line that has a switch, and on a branch that starts here.
fn with_branch(start: Pose, box: ToyBox = family_box()) -> List<Outcome> {
  branch = Run { role: :branch, pieces: chain(start, List.filled(2, mini)), is_whole: true }
  Railway([main_line, branch], box, large_room, []).stretches.map(stretch => stretch.outcome)
}

const mini = Shape { kind: :mini_straight }
const main_line = run_of(:open_line, Shape { kind: :switch, side: :right }, 1, 500.0)

test "a branch is laid only if it's joined to the spare end of a switch" {
  spare = main_line.pieces[0].end(:spare) else panic("it's a switch")
  expect with_branch(spare) == [Outcome.laid, :laid]
  expect with_branch(spare.ahead(2.5)) == [Outcome.laid, :unfinished]
  expect with_branch(main_line.pieces[0].rail().finish()) == [Outcome.laid, :unfinished]
  expect with_branch(spare, box: holding([(:mini_straight, 2)]))
    == [Outcome.unfinished, :unfinished]
}

test "a ring isn't closed by running into a switch, while its start lies loose" {
  made = Example.there_and_back.drawing()
  [lasso] = Family { made }.runs() else panic("it's one line")
  for (role, outcome) in [(Role.reversing_loop, Outcome.closed), (:ring, :unfinished)] {
    built = Railway([Run { ..lasso, role }], family_box(), made.room, [])
    expect built.stretches[0].outcome == outcome
  }
}

test "a reversing loop that branches off isn't done unless it's joined to its switch" {
  strokes = [
    doodles.curve([(300.0, 200.0), (300.0, 1700.0)]),
    doodles.curve([
      (300.0, 700.0), (2300.0, 700.0), (2300.0, 1500.0), (1600.0, 1500.0), (1200.0, 700.0),
    ]),
  ]
  runs = planner.plan(brief_for(strokes, large_room), family_box())
  expect Railway(runs, family_box(), large_room, []).is_complete()

  // The line that it leaves is still laid, but 1 cm further off.
  var apart = copy runs
  for edit piece in apart[0].pieces { piece.start.at.x -= 10.0 }
  built = Railway(apart, family_box(), large_room, [])
  expect built.stretches.map(stretch => stretch.outcome) == [Outcome.laid, :unfinished]
}

test "a line isn't laid if it's broken in the middle" {
  var broken = siding(500.0)
  broken.pieces[1].start = broken.pieces[1].start.ahead(2.5)
  expect Railway([broken], family_box(), large_room, []).stretches[0].outcome == :unfinished
}

test "a plan for a fuller box is cut down to what this one holds" {
  railway = Railway(
    [circle(8), siding(1500.0)],
    holding([(:large_curve, 5), (:long_straight, 2)]),
    large_room,
    [],
  )
  expect railway.stretches == [
    Stretch {
      role: :ring,
      first: 0,
      size: 5,
      outcome: :unfinished,
      missing: 3.0 * pieces.Kind.large_curve.length,
    },
    Stretch { role: :open_line, first: 5, size: 2, outcome: :laid },
  ]
}

test "a dead end gets a turntable if it's asked for, there's space, and the box has one" {
  expect berths(1000.0, family_box(), []) == [Berth.free, Berth.free]
  expect berths(1000.0, family_box(), [1400.0]) == [Berth.none_left, Berth.turntable]
  expect berths(1000.0, family_box(), [1000.0, 1400.0]) == [Berth.turntable, Berth.none_left]
  expect berths(1000.0, family_box(), [2000.0]) == [Berth.free, Berth.free]
  expect berths(1000.0, family_box(), [1480.0]) == [Berth.none_left, Berth.turntable]
  expect berths(1000.0, family_box(), [1485.0]) == [Berth.free, Berth.free]
  expect berths(100.0, family_box(), [100.0]) == [Berth.no_space, Berth.free]
  expect berths(1000.0, holding([(:long_straight, 2)]), [1000.0])
    == [Berth.none_left, Berth.none_left]
}

fn berths_between(runs: [Run], requested: [F64]) -> List<Berth> {
  box = holding([(:long_straight, 4), (:large_curve, 8), (:turntable, 4)])
  points = requested.map(at => some(Point { x: at, y: 500.0 }))
  Railway(runs, box, large_room, points).dead_ends.map(end => end.berth)
}

test "a turntable can't stand on other track, or on another turntable" {
  // The circle's right-hand side is at 702 mm, and the siding starts just beyond it.
  expect berths_between([circle(8), siding(750.0)], [750.0]) == [Berth.no_space, Berth.free]

  // The two sidings are 300 mm apart, which is enough for one turntable of 170 mm.
  sidings = [siding(500.0), siding(1232.0)]
  expect berths_between(sidings, [932.0, 1232.0]) == [Berth.free, :turntable, :no_space, :free]
  expect berths_between(sidings, [1232.0]) == [Berth.free, :no_space, :turntable, :free]
}

test "a plan for an emptier room is cut down to what there's space for" {
  room = large_room_with([Block { left: 1800, top: 0, right: 2000, bottom: 900 }])
  railway = Railway([siding(1500.0), siding(1550.0)], family_box(), room, [])
  expect railway.stretches == [
    Stretch { role: :open_line, first: 0, size: 1, outcome: :unfinished, missing: 216.0 },
    Stretch { role: :open_line, first: 1, size: 0, outcome: :unfinished, missing: 432.0 },
  ]
}

// The rest of these tests run the whole search on scribbles, and measure what it lays afresh.
type Across = Int where 0 <= it <= 28
type Down = Int where 0 <= it <= 19
type Few = Int where 0 <= it <= 12
type Corners = List<(Across, Down)> where it.size <= 7
data Scribble { corners: Corners, comes_back: Bool }
type Scribbles = List<Scribble> where it.size <= 3

fn path_of(scribble: Scribble) -> List<Point> {
  var corners = scribble.corners.map(((x, y)) => (F64(x * 100), F64(y * 100)))
  if scribble.comes_back and not corners.is_empty() { corners.push(corners[0]) }
  doodles.curve(corners)
}

fn expect_buildable(railway: Railway, strokes: [List<Point>], room: Room) {
  expect stray(railway.layout.pieces, strokes) <= 300.0
  trails = strokes.filter_map(stroke => trail.Trail.along(stroke))
  woods = railway.layout.pieces.map(piece => Wood(piece))
  for i, piece in railway.layout.pieces {
    expect woods[i].trespass(room) == 0.0
    expect trails.any(drawn => drawn.distance(piece.middle().at) < 350.0)
    expect woods[..i].all(earlier => earlier.is_clear_of(woods[i]))
  }
}

test "any scribble gives track that's on the floor, near a stroke, and clear of itself" (
  scribbles: Scribbles,
  curves: Few,
  straights: Few,
  play: Play,
) {
  set_time_limit(120s)
  var box = ToyBox { ..family_box(), play }
  box.counts[:large_curve] = curves
  box.counts[:long_straight] = straights
  box.counts[:turntable] = 6
  room = large_room_with([Block { left: 0, top: 0, right: 900, bottom: 400 }])
  strokes = scribbles.map(path_of)
  runs = planner.plan(brief_for(strokes, room), box)
  railway = Railway(runs, box, room, strokes.flat_map(stroke => stroke).map(it => some(it)))

  // The search never proposes what the layout has to refuse.
  turntables = railway.layout.used(:turntable)
  expect railway.layout.pieces.size - turntables == runs.sum(run => Int(run.pieces.size))
  for i, run in runs {
    expect railway.stretches[i].is_done() == (run.is_whole and not run.is_blocked())
  }

  expect_buildable(railway, strokes, room)
}

test "ovals of every size close, with even a modest box" {
  box = holding([
    (:large_curve, 12), (:long_straight, 8), (:medium_straight, 8), (:short_straight, 4),
  ])
  for across in 3..=10 {
    for down in [250.0, 400.0, 550.0] {
      strokes = [doodles.oval(1400.0, 950.0, F64(across * 100), down)]
      railway = Railway(planner.plan(brief_for(strokes, large_room), box), box, large_room, [])
      expect railway.stretches.map(stretch => stretch.outcome) == [Outcome.closed]
      expect_buildable(railway, strokes, large_room)
      expect stray(railway.layout.pieces, strokes) <= 150.0
      expect miss(strokes[0], railway.layout.pieces) <= 150.0
    }
  }
}
