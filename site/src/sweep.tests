// Builds random scenes as the page does, and measures each by the rules in README.md.
import ./brief { brief_for }
import ./examples { Example }
import ./geometry { Pose, turn_between }
import ./helpers { expect_to_fix, spots_in }
import ./instructions { Chapter, chapters_for }
import ./layout { open_tips }
import ./pieces { Kind, Piece }
import ./planner { plan }
import ./railway { Railway }
import ./reading
import ./ruler { Wood, depth_in, miss, points_along, stray }
import ./scenes { Scene }
import ./scribble { scribble_of }
import ./toy_box { Play, family_box }
import ./train

// A turntable is asked for at every dead end.
fn built_in(scene: Scene) -> Railway {
  runs = plan(brief_for(scene.strokes, scene.room), scene.box)
  requested = Railway(runs, scene.box, scene.room, []).dead_ends.map(end => some(end.drawn))
  built = Railway(runs, scene.box, scene.room, requested)

  // The search never proposes what the floor or the box has to refuse.
  for i, run in runs {
    expect built.stretches[i].size == run.pieces.size
    expect built.stretches[i].is_done() == (run.is_whole and not run.is_blocked())
  }

  built
}

pub fn expect_clear(built: Railway, scene: Scene) {
  woods = built.layout.pieces.map(piece => Wood(piece))
  for i, wood in woods {
    expect wood.trespass(scene.room) == 0.0
    expect woods[..i].all(earlier => earlier.is_clear_of(wood))
  }
}

fn expect_near(built: Railway, scene: Scene) {
  laid = built.layout.pieces
  expect stray(laid, scene.strokes) <= 300.0
  for i, line in reading.read(scribble_of(scene.strokes)) {
    stretch = built.stretches[i]
    if not stretch.is_done() { continue }
    marks = line.trail.points.filter(point => scene.is_off_furniture(point))
    expect miss(marks, laid[stretch.first..stretch.first + stretch.size]) <= 250.0
  }

  // That's 25 cm from a line, and 30 cm of a stroke that runs on past where it joins up.
  if built.is_complete() { expect miss(scene.points_to_build(), laid) <= 550.0 }
}

// A mini straight could lie on any point that's 10 cm from all the furniture.
fn expect_some_track(built: Railway, scene: Scene) {
  is_roomy = scene.points_to_build().any(point => {
    scene.room.furniture.all(block => depth_in(block, point) < -100.0)
  })

  if is_roomy and scene.box.count(:mini_straight) > 0 { expect not built.layout.pieces.is_empty() }
}

fn expect_turntables_at_their_ends(built: Railway) {
  laid = built.layout
  expect built.dead_ends.count(end => end.berth == :turntable) == laid.used(:turntable)
  expect built.dead_ends.all(end => end.berth != :free)
  expect open_tips(laid).all(tip => laid.pieces[tip.piece].shape.kind != Kind.turntable)
}

fn expect_every_piece_in_a_step(built: Railway) {
  var next = 0
  for step in chapters_for(built).flat_map(chapter => chapter.steps) {
    expect step.first == next
    shape = built.layout.pieces[step.first].shape
    expect built.layout.pieces[step.first..=step.last].all(piece => piece.shape == shape)
    expect step.text.starts_with(shape.kind.counted(step.last + 1 - step.first))
    next = step.last + 1
  }

  expect next == built.layout.pieces.size
}

// Whether two pieces cover the same floor, by the middles of their rails.
fn is_same_wood(a: Piece, b: Piece) -> Bool {
  a.shape.kind == b.shape.kind and a.rails().all(mine => b.rails().any(theirs => {
    (here, there) = (mine.pose_at(mine.length / 2.0), theirs.pose_at(theirs.length / 2.0))
    here.at.distance(there.at) < 0.01
      and turn_between(2.0 * here.heading, 2.0 * there.heading).abs() < 0.01
  }))
}

pub fn is_among(piece: Piece, pieces: [Piece]) -> Bool { pieces.any(it => is_same_wood(piece, it)) }

pub fn is_joined(end: Pose, floor: [Piece], play: Play) -> Bool {
  floor.any(piece => piece.ends().any(other => play.allows(end, other)))
}

// Expects that a chapter's opening fixes its first piece, when these pieces are down. Words that
// give no spots have to name a piece which has just one free end by then.
pub fn expect_start_fixed(chapter: Chapter, built: Railway, floor: [Piece]) {
  (laid, words) = (built.layout, chapter.opening)
  (start, spots) = (laid.pieces[chapter.steps[0].first].start, spots_in(words))
  if not spots.is_empty() {
    expect_to_fix(words, start)
    expect spots.all(spot => built.room.is_floor(spot))
    expect spots.all(spot => built.room.furniture.all(block => depth_in(block, spot) < 0.0))
    return
  }

  number = words.cut_last(' ').1?.strip_suffix(".")?.to_int() else panic("it has no number")
  host = laid.pieces[number - 1]
  free_ends = host.ends().filter(end => not is_joined(end, floor, laid.box.play))
  expect is_among(host, floor) and free_ends.size == 1
  expect free_ends[0].at.distance(start.at) <= 10.0
  expect turn_between(free_ends[0].heading, start.heading).abs() <= 2.0
}

// Each tick is 20 mm of travel, and the widest joint adds 3 mm. By the time that the page says
// every piece is tested, an engine has to have been at the middle of every rail.
pub fn expect_test_run(built: Railway) {
  laid = built.layout
  var engines = train.engines_for(laid)
  var unseen =
    laid.pieces.flat_map(piece => piece.rails()).map(rail => rail.pose_at(rail.length / 2.0).at)
  for _ in 0..6000 {
    if train.pieces_tested(engines, laid) == laid.pieces.size { break }
    for edit engine in engines {
      before = engine.pose(laid)
      engine.advance(0.05, laid)
      now = engine.pose(laid)
      expect before.at.distance(now.at) <= 23.0

      // The middles of a switch's two rails are 16 mm apart.
      unseen.retain(middle => min(before.at.distance(middle), now.at.distance(middle)) > 12.0)
    }
  }

  expect train.pieces_tested(engines, laid) == laid.pieces.size and unseen.is_empty()
}

fn expect_sound(scene: Scene) {
  built = built_in(scene)
  expect_clear(built, scene)
  expect_near(built, scene)
  expect_some_track(built, scene)
  expect_turntables_at_their_ends(built)
  expect_every_piece_in_a_step(built)
  for chapter in chapters_for(built).filter(it => it.title != "Turntables") {
    expect_start_fixed(chapter, built, built.layout.pieces[..chapter.steps[0].first])
  }

  expect_test_run(built)
}

test "the same sixty scenes keep the rules, however little is tested" {
  set_time_limit(3m)
  expect_sound(Scene(each(0..60)))
}

test "any scene keeps the rules" (seed: u16) {
  set_time_limit(3m)
  expect_sound(Scene(seed))
}

test "with room and pieces enough, track keeps within 12 cm of its strokes, both ways" {
  for example in Example.all {
    made = example.drawing()
    scene = Scene { room: made.room, strokes: made.paths(), box: family_box() }
    laid = built_in(scene).layout.pieces
    expect stray(laid, scene.strokes) <= 120.0
    expect miss(scene.strokes.flat_map(stroke => points_along(stroke)), laid) <= 120.0
  }
}
