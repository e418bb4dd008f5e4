// Strokes that go over what's been drawn already.
import random { Rng }
import test_tabs { css }
import ./doodles { oval }
import ./drawing { Drawing }
import ./family { family_with_saved }
import ./geometry { direction }
import ./helpers {
  draw_by, headline, open_bare_floor, pieces_shown, places, position_of, press, rub_out, tally,
  verdicts,
}
import ./room { Room, Spot }
import ./ruler { points_along }
import ./scenes { Scene }

test "going round the outside of a loop and its link changes nothing" with test_tabs {
  set_time_limit(3m)
  tab = open_bare_floor()
  draw_by(tab, [(30, 30), (120, 30), (120, 130), (30, 130), (30, 30)])
  tab.click("Stop the train")
  draw_by(tab, [(120, 30), (200, 30), (200, 130), (120, 130)])
  expect headline(tab) == "It fits!" and pieces_shown(tab, "switch") == 2
  if each(false, true) { press(tab, "Keep this track") }
  before = (places(tab), verdicts(tab), tally(tab))

  draw_by(tab, [(30, 30), (200, 30), (200, 130), (30, 130), (30, 30)])
  expect headline(tab) == "It fits!" and (places(tab), verdicts(tab), tally(tab)) == before
}

test "a stroke that shares a stretch gets a switch at each end of it, but one that crosses has a bridge"
    with test_tabs {
  set_time_limit(120s)
  tab = open_bare_floor()
  draw_by(tab, [(20, 80), (220, 80)])
  draw_by(tab, [(30, 20), (80, 80), (160, 80), (210, 140)])
  expect verdicts(tab) == ["Line laid", "Branch 1 laid", "Branch 2 laid"]
  expect pieces_shown(tab, "switch") == 2

  press(tab, "Undo")
  expect tab.count(css(".stroke")) == 1
  draw_by(tab, [(120, 10), (120, 150)])
  expect verdicts(tab) == ["Line 1 laid", "Line 2 laid"]
  expect pieces_shown(tab, "switch") == 0 and pieces_shown(tab, "bridge") == 1
}

test "each new part is rubbed out by itself, but one Undo takes them all back" with test_tabs {
  set_time_limit(120s)
  tab = open_bare_floor()
  draw_by(tab, [(20, 80), (220, 80)])
  draw_by(tab, [(30, 20), (80, 80), (160, 80), (210, 140)])
  rub_out(tab, 450.0, 380.0)
  expect verdicts(tab) == ["Line laid", "Branch laid"] and pieces_shown(tab, "switch") == 1
  expect position_of(tab, "Turntable at dead end 3").distance(Point { x: 2100.0, y: 1400.0 })
    < 150.0

  press(tab, "Undo")
  expect verdicts(tab) == ["Line laid", "Branch 1 laid", "Branch 2 laid"]
  press(tab, "Undo")
  expect verdicts(tab) == ["Line laid"] and tab.count(css(".stroke")) == 1
}

test "going over a kept line leaves no second stroke, and no step to undo" with test_tabs {
  set_time_limit(120s)
  tab = open_bare_floor()
  draw_by(tab, [(20, 80), (120, 80)])
  press(tab, "Keep this track")
  draw_by(tab, [(120, 82), (20, 82)])
  rub_out(tab, 700.0, 800.0)
  expect tab.count(css(".stroke")) == 0 and tally(tab) == "0 kept, 0 new, 5 to take up."

  press(tab, "Undo")
  expect tally(tab) == "5 kept, 0 new, 0 to take up."
  press(tab, "Undo")
  expect verdicts(tab) == ["Line laid"] and tally(tab) == ""
}

test "a touch of 20 cm is a crossing, and one of 45 cm is shared" with test_tabs {
  set_time_limit(120s)
  tab = open_bare_floor()
  draw_by(tab, [(20, 80), (220, 80)])
  draw_by(tab, [(30, 20), (100, 80), (120, 80), (190, 140)])
  expect verdicts(tab) == ["Line 1 laid", "Line 2 laid"]
  expect pieces_shown(tab, "bridge") == 1 and pieces_shown(tab, "switch") == 0

  press(tab, "Undo")
  draw_by(tab, [(30, 20), (100, 80), (145, 80), (215, 140)])
  expect verdicts(tab) == ["Line laid", "Branch 1 laid", "Branch 2 laid"]
  expect pieces_shown(tab, "bridge") == 0 and pieces_shown(tab, "switch") == 2
}

// Follows the strokes, within 3 cm, and may change to another wherever two meet.
fn wander(strokes: [List<Point>], edit rng: Rng) -> List<Point> {
  var way = rng.choice(strokes) else return []
  var path = List<Point>(), at = rng.below(way.size)
  (phase, drift) = (rng.float() * 360.0, rng.float() * 22.0)
  for step in 0..20 + rng.below(400) {
    here = copy way.get(at) else break
    path.push(here + direction(phase + F64(step * 4)) * drift)
    at += 1
    other = rng.choice(strokes) else break
    turned = if rng.chance(0.5) { copy other } else { other.reversed() }
    if other != way and turned.find_where(it => it.distance(here) < 14.0) is some(meeting) {
      (way, at) = (turned, meeting)
    }
  }

  path
}

test "going over what's drawn changes nothing, however many lines the stroke follows" {
  set_time_limit(120s)
  seed = each(0..400)
  var rng = random.new(seed)
  Scene { room, strokes, .. } = Scene(seed)
  var made = family_with_saved(strokes, room).made
  before = made.read_lines()
  for _ in 0..5 {
    made.add_stroke(wander(strokes, edit rng))
    expect made.read_lines() == before
  }
}

// Which lines there are, and what each one starts and finishes on.
fn network(made: Drawing) -> List<(Bool, Size?, Size?)> {
  made.read_lines().map(line => (line.is_ring, line.starts_on, line.ends_on))
}

fn length(made: Drawing) -> F64 { made.read_lines().sum(line => line.trail.length()) }

test "if a stroke shares 50 cm or more with a line, its new parts join as if each were drawn alone" {
  var rng = random.new(each(0..300))
  host = if rng.chance(0.5) {
    points_along([Point { x: 1500.0, y: 2000.0 }, Point { x: 4500.0, y: 2000.0 }])
  } else {
    points_along(oval(3000.0, 3000.0, 1000.0, 1000.0, degrees: 360))
  }

  // Both hosts have bare floor on their left. The points are under 2 cm apart.
  first = 15 + rng.below(50)
  shared = host[first..first + 30 + rng.below(40)]
  (from, to) = (shared[0], shared[shared.size - 1])
  way_in = from + direction(from.heading_to(shared[1]) - 90.0 - rng.float() * 60.0) * 700.0
  way_out =
    to + direction(shared[shared.size - 2].heading_to(to) - 30.0 - rng.float() * 60.0) * 700.0
  var (whole, parts) =
    ([way_in] + shared + [way_out], [[way_in, from], [to, way_out]].map(points_along))

  // A loop may start anywhere, even on the shared stretch, and may run on past its start.
  if rng.chance(0.5) {
    far_side = (from + to) / 2.0 + direction(from.heading_to(to) - 90.0) * 1000.0
    parts = [points_along([to, way_out, far_side, way_in, from])]
    lap = points_along(whole + [far_side, way_in])
    start = rng.below(lap.size)
    whole = (lap + lap + lap)[start..start + lap.size + rng.below(16) - 6]
  }

  var together = Drawing { room: Room { width_cm: 600, depth_cm: 600 } }
  together.add_stroke(host)
  var alone = copy together
  together.add_stroke(if rng.chance(0.5) { whole } else { whole.reversed() })
  for part in parts { alone.add_stroke(part) }
  expect network(together) == network(alone) and length(together).is_near(length(alone), 150.0)
}

test "a stroke that goes over both sides of a gap closes it, however narrow that is" {
  (gap, start) = (100 + 3 * each(0..20), each(300, 306, 312, 318, 950, 990))
  var made = Drawing {}
  for (from, to) in [(200, 1000), (1000 + gap, 2200)] {
    made.strokes.push([Spot { x: from, y: 800 }, Spot { x: to, y: 800 }])
  }

  made.add_stroke([
    Point { x: F64(start), y: 800.0 },
    Point { x: F64(2000 + gap - start), y: 800.0 },
  ])
  expect network(made) == [(false, none, none)] and length(made).is_near(2000.0, 50.0)
}

test "strokes that overlap, by any amount, make one line or loop" {
  var rng = random.new(each(0..300))
  is_loop = rng.chance(0.5)
  whole =
    oval(1200.0, 800.0, 800.0, 500.0, degrees: 720)[..if is_loop { 91 + rng.below(30) } else { 70 }]
  cuts = [0, 15 + rng.below(10), 40 + rng.below(15), whole.size - 1]
  var parts = List.filled_by(3, i => copy whole[max(cuts[i] - rng.below(25), 0)..=cuts[i + 1]])
  rng.shuffle(edit parts)
  var made = Drawing {}
  for part in parts {
    made.add_stroke(if rng.chance(0.5) { copy part } else { part.reversed() })
  }

  expect network(made) == [(is_loop, none, none)]
}
