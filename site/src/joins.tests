// Strokes that begin or end on the track that's shown.
import json
import random { Rng }
import test_tabs { BrowserTab, css }
import ./doodles { curve, oval }
import ./drawing { Drawing }
import ./family { Family }
import ./geometry { direction }
import ./helpers {
  advice, draw_by, draw_every_point, headline, open_bare_floor, pieces_shown, places, press,
  set_count, settle, tally, verdicts,
}
import ./layout { Layout }
import ./room { Room, Spot, large_room }
import ./ruler { points_along }
import ./scenes { any_stroke, somewhere }

fn expect_one_line(tab: BrowserTab) {
  expect headline(tab) == "It fits!" and verdicts(tab) == ["Line laid"]
  expect tab.count(css(".dead-end")) == 2 and pieces_shown(tab, "switch") == 0
}

test "a stroke from a dead end's + carries the line on, through a reload and a move"
    with test_tabs {
  set_time_limit(120s)
  tab = open_bare_floor()
  draw_by(tab, [(20, 80), (120, 80)])
  draw_by(tab, [(150, 80), (220, 80)])
  expect verdicts(tab) == ["Line 1 laid", "Line 2 laid"]
  press(tab, "Undo")

  draw_by(tab, each([(131, 80), (220, 80)], [(220, 80), (131, 80)]))
  expect_one_line(tab)
  tab.reload()
  settle()
  expect_one_line(tab)
  tab.click("Move")
  draw_by(tab, [(50, 50), (60, 20)])
  expect_one_line(tab)
}

test "a stroke from a kept turntable carries the line on, and only that is taken up"
    with test_tabs {
  set_time_limit(120s)
  tab = open_bare_floor()
  draw_by(tab, [(20, 80), (120, 80)])
  straights = places(tab)
  tab.press_in("Turntable at dead end 2", "enter")
  press(tab, "Keep this track")
  draw_by(tab, [(131, 80), (220, 80)])
  expect_one_line(tab)
  expect straights.size == 5 and places(tab, pieces: ".kept") == straights
  expect tally(tab).ends_with(" 1 to take up.") and pieces_shown(tab, "turntable") == 0
}

test "a stroke from wood that lies away from its own stroke gets a switch" with test_tabs {
  set_time_limit(120s)
  tab = open_bare_floor()
  draw_by(tab, [(20, 20), (200, 20), (20, 60)])
  draw_by(tab, [(178, 41), (178, 140)])
  expect verdicts(tab) == ["Line laid", "Branch laid"] and pieces_shown(tab, "switch") == 1
}

test "a stroke from a kept loop's wood gets a switch, though that's away from the loop's stroke"
    with test_tabs {
  set_time_limit(3m)
  tab = open_bare_floor()
  for (kinds, count) in [
    ("long straights", 4), ("medium straights", 4), ("short straights", 2), ("mini straights", 0),
    ("large curves", 8), ("small curves", 0), ("switches", 1), ("bridges", 0), ("turntables", 0),
  ] {
    set_count(tab, kinds, count)
  }

  draw_every_point(tab, oval(1000.0, 800.0, 700.0, 300.0))
  tab.click("Stop the train")
  press(tab, "Keep this track")
  set_count(tab, "long straights", 10)
  draw_by(tab, [(147, 80), (230, 80)])
  expect verdicts(tab) == ["Loop closed", "Branch laid"] and pieces_shown(tab, "switch") == 1
}

test "with no switch, a stroke from the wood asks for one, and is laid once it's added"
    with test_tabs {
  set_time_limit(120s)
  tab = open_bare_floor()
  set_count(tab, "switches", 0)
  draw_by(tab, [(20, 20), (200, 20), (20, 60)])
  draw_by(tab, [(178, 41), (178, 140)])
  expect verdicts(tab) == ["Line laid", "Branch has no switch"]
  expect advice(tab) == "It would fit if you added 1 switch."

  press(tab, "Add to my box")
  expect verdicts(tab) == ["Line laid", "Branch laid"] and pieces_shown(tab, "switch") == 1
}

test "an end on bare floor joins a line that's within 10 cm of it" with test_tabs {
  set_time_limit(120s)
  tab = open_bare_floor()
  draw_by(tab, [(20, 80), (220, 80)])
  draw_by(tab, [(40, 80), (80, 72), (200, 72)])
  expect verdicts(tab) == ["Line laid", "Link joined at both ends"]
  expect pieces_shown(tab, "switch") == 2

  press(tab, "Undo")
  draw_by(tab, [(40, 80), (80, 68), (200, 68)])
  expect verdicts(tab) == ["Line laid", "Branch laid"] and pieces_shown(tab, "switch") == 1
}

// How many railways there are, with no way for a train to get from one to another.
fn islands(laid: Layout) -> Int {
  var island = List.filled_by(laid.pieces.size, i => i)
  for a, b in laid.joints {
    (from, to) = (island[a.piece], island[b.piece])
    island = island.map(it => if it == from { to } else { it })
  }

  Set.of(island).size
}

// It's anywhere on the wood, or on the mark or the turntable at a dead end.
fn on_the_track(edit rng: Rng, built: Railway) -> Point? {
  if rng.chance(0.4) and rng.choice(built.dead_ends) is some(end) {
    radius = if end.berth == :turntable { 85.0 } else { 48.0 }
    return end.center() + direction(rng.float() * 360.0) * (rng.float() * radius)
  }

  rails = built.layout.pieces.filter(it => it.shape.kind != :turntable).flat_map(it => it.rails())
  rail = try rng.choice(rails)
  rail.pose_at(rng.float() * rail.length).turned(90.0).ahead(rng.float() * 40.0 - 20.0).at
}

// It may stop anywhere, come back to where it began, or finish on the track too.
fn stroke_from_track(edit rng: Rng, built: Railway) -> List<Point>? {
  var corners = List.filled(1, try on_the_track(edit rng, built))
  for _ in 0..=rng.below(2) { corners.push(somewhere(edit rng, built.room)) }
  match rng.below(5) {
    0 => corners.extend([somewhere(edit rng, built.room), corners[0]])
    1 => corners.push(try on_the_track(edit rng, built))
    else => {}
  }

  stroke = points_along(curve(corners.map(corner => (corner.x, corner.y))))
  if rng.chance(0.5) { stroke } else { stroke.reversed() }
}

test "under “It fits!”, a train can always get to a stroke that was begun or ended on the track" {
  set_time_limit(3m)
  var rng = random.new(each(0..60))
  var family = Family { made: Drawing { room: large_room } }
  for kind in Kind.all { family.box.counts[kind] = 40 }
  family.made.add_stroke(any_stroke(edit rng, family.made))
  var built = family.built()
  for _ in 0..4 {
    if not built.is_complete() { return }
    if rng.choice(built.dead_ends) is some(end) { family.made.toggle_turntable(end) }
    if rng.chance(0.5) { family.keep() }
    built = family.built()

    var next = copy family
    next.made.add_stroke(stroke_from_track(edit rng, built) else return, shown: built)
    if rng.chance(0.2) { next.made.slide(Shift { x: rng.below(200) - 100, y: 20 }) }
    now = next.built()
    if not now.is_complete() { continue }
    expect islands(now.layout) == 1
    (family, built) = (next, now)
  }
}

fn with_line() -> Family {
  var family = Family {}
  family.draw_straight_seeing_track([(20, 130), (120, 130)])
  family
}

test "a loop that begins on a line's side is a link, and one from its + is a reversing loop" {
  var family = with_line()
  family.draw_straight_seeing_track([(131, 130), (210, 130), (210, 60), (150, 60), (131, 130)])
  family.expect_outcome(["Reversing loop closed"])

  family = Family {}
  family.draw_straight_seeing_track([(20, 130), (220, 130)])
  circle = oval(1200.0, 900.0, 400.0, 400.0, degrees: 720)[22..=112]
  family.made.add_stroke(circle, shown: family.built())
  family.expect_outcome(["Line laid", "Link joined at both ends"])
}

test "a stroke between two dead ends' marks makes one line, or closes a loop" {
  var family = with_line()
  family.draw_straight_seeing_track([(220, 130), (160, 130)])
  family.draw_straight_seeing_track([(132, 130), (148, 130)])
  family.expect_outcome(["Line laid"])

  family = Family {}
  family.made.add_stroke(oval(1200.0, 800.0, 700.0, 450.0, degrees: 280))
  [from, to] = family.built().dead_ends.map(end => end.pose.ahead(125.0).at) else panic("it's open")
  family.made.add_stroke([from, to], shown: family.built())
  family.expect_outcome(["Loop closed"])
}

test "with no switch, a stroke from the wood is unfinished" {
  var family = Family {}
  family.box.counts[:switch] = 0
  family.draw_straight_seeing_track([(20, 20), (200, 20), (20, 60)])
  family.draw_straight_seeing_track([(178, 41), (178, 140)])
  family.expect_outcome(["Line laid", "Branch has no switch"])
}

test "a line that's carried on to its own branch is unfinished, unless that branch is kept" {
  var family = with_line()
  family.draw_straight_seeing_track([(70, 130), (70, 20)])
  var keeping = copy family
  corners = [(131, 130), (190, 130), (190, 60), (70, 60)]
  family.draw_straight_seeing_track(corners)
  family.expect_outcome(["Line has no switch", "Branch laid"])
  expect family.built().dead_ends.map(end => end.drawn) == [Point { x: 700.0, y: 200.0 }]

  keeping.keep()
  keeping.draw_straight_seeing_track(corners)
  built = keeping.built()
  expect built.is_complete() and built.layout.used(:switch) == 2 and built.dead_ends.size == 2
}

test "a join stays while other strokes are rubbed out or set aside, and goes with its host" {
  var family = Family {}
  for corners in [[(20, 20), (90, 20)], [(230, 20), (230, 90)], [(20, 130), (90, 130)]] {
    family.draw_straight_seeing_track(corners)
  }

  family.draw_straight_seeing_track([(102, 130), (190, 130)])
  family.made.room.width_cm = 210
  family.expect_outcome(["Line 1 laid", "Line 2 laid"])
  family.made.rub_out(Point { x: 500.0, y: 200.0 })
  family.expect_outcome(["Line laid"])

  family.made.rub_out(Point { x: 500.0, y: 1300.0 })
  expect family.made.joins.is_empty()
  expect family.built().dead_ends[0].drawn == Point { x: 1020.0, y: 1300.0 }
}

test "wood that's still in sight joins nothing, once its line is gone" {
  var family = with_line()
  before = copy family.made
  family.draw_straight_seeing_track([(20, 110), (120, 110)])
  shown = family.built()
  family.made = before
  family.made.add_stroke(
    [Point { x: 700.0, y: 1100.0 }, Point { x: 700.0, y: 200.0 }],
    shown: shown,
  )
  family.expect_outcome(["Line 1 laid", "Line 2 laid"])
}

test "a drawing that was saved without its joins is read as it was, and keeps its track" {
  var family = with_line()
  family.made.strokes.push([Spot { x: 1310, y: 1300 }, Spot { x: 2200, y: 1300 }])
  family.keep()
  saved = json.encode(family.made).replace(`,"joins":[]`, "")
  expect not saved.contains("joins")
  family.made = json.decode<Drawing>(saved)
  family.expect_outcome(["Line 1 laid", "Line 2 laid"])
}
