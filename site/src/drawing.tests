import json
import random { Rng }
import ./family { Family }
import ./geometry { direction }
import ./ruler { depth_in, distance_to_strokes, points_along }
import ./toy_box { ToyBox, holding }

fn somewhere(edit rng: Rng) -> Point { Point { x: rng.float() * 2400.0, y: rng.float() * 1600.0 } }

// A few straight strokes, which may cross.
fn any_drawing(edit rng: Rng) -> Drawing {
  var made = Drawing {}
  for _ in 0..2 + rng.below(4) {
    made.add_stroke(points_along([somewhere(edit rng), somewhere(edit rng)]))
  }

  made
}

fn without(paths: [List<Point>], index: Size) -> List<List<Point>> {
  paths[..index] + paths[index + 1..]
}

test "a stroke that's rubbed out takes its own turntables, and no others" {
  var rng = random.new(1)
  for _ in 0..300 {
    var made = any_drawing(edit rng)
    paths = made.paths()

    // Track can stop anywhere along its stroke, and a little to one side of it.
    var owners = List<Size>()
    for i, path in paths {
      for point in [path[0], path[rng.below(path.size)], path[path.size - 1]] {
        if distance_to_strokes(point, without(paths, i)) < 200.0 { continue }
        made.requests.push(made.room.spot(point + direction(rng.float() * 360.0) * 60.0))
        owners.push(i)
      }
    }

    for i, path in paths {
      press = path.first_where(point => distance_to_strokes(point, without(paths, i)) > 50.0)
        else continue
      var rubbed = copy made
      rubbed.rub_out(press)
      kept = List.filled_by(owners.size, k => k).filter(k => owners[k] != i)
      expect rubbed.paths() == without(paths, i)
      expect rubbed.requests == kept.map(k => made.requests[k])
    }
  }
}

// Such a stroke is no longer added, but a saved drawing may have one.
test "a turntable stays if the stroke that's rubbed out only went over its line again" {
  var made = Drawing { requests: [Spot { x: 1500, y: 520 }] }
  for y in [500, 520] { made.strokes.push([Spot { x: 300, y }, Spot { x: 1500, y }]) }

  made.rub_out(Point { x: 900.0, y: 520.0 })
  expect made.strokes.size == 1 and made.requests.size == 1
}

test "the rubber takes just what it's pressed on, and a stroke is in front of the furniture" {
  var rng = random.new(2)
  for _ in 0..200 {
    var made = any_drawing(edit rng)
    for _ in 0..4 { made.add_furniture(somewhere(edit rng), somewhere(edit rng)) }
    for _ in 0..20 {
      press = somewhere(edit rng)
      var rubbed = copy made
      rubbed.rub_out(press)
      strokes = made.paths().filter(path => not rubbed.paths().has(path))
      blocks = made.room.furniture.filter(block => not rubbed.room.furniture.has(block))
      top = made.room.furniture.last_where(block => depth_in(block, press) > 0.0)
      distance = distance_to_strokes(press, made.paths())

      // A stroke is 16 mm wide, and a near miss on bare floor counts.
      if distance < (if top is none { 120.0 } else { 16.0 }) {
        expect strokes.size == 1 and blocks.is_empty()
        expect distance_to_strokes(press, strokes) < distance + 15.0
      } else if distance > 30.0 and top is some(block) {
        expect strokes.is_empty() and blocks == [block]
      } else if distance > 130.0 {
        expect rubbed == made
      }
    }
  }
}

test "on a floor of any size, the strokes to build are those in sight, and the others are safe" {
  var rng = random.new(3)
  for _ in 0..200 {
    var made = any_drawing(edit rng)
    drawn = made.paths()
    (width_cm, depth_cm) = (100 + rng.below(141), 100 + rng.below(61))
    made.room = Room { width_cm, depth_cm }
    floor = Block { left: 0, top: 0, right: width_cm * 10, bottom: depth_cm * 10 }
    expect drawn.all(path => made.paths().has(path) or path.all(at => depth_in(floor, at) < 15.0))
    expect made.paths().all(path => path.any(at => depth_in(floor, at) > -15.0))

    // Rubbing all over the floor leaves nothing to build, and takes nothing that was out of sight.
    hidden = drawn.filter(path => not made.paths().has(path))
    for path in drawn {
      for at in path { made.rub_out(made.room.spot(at).point()) }
    }

    expect made.paths().is_empty()
    made.room = playroom
    expect made.paths() == hidden
  }
}

// Anything that can happen to a line along y = 80 cm, which leaves its dead ends as they're drawn.
fn disturb(edit made: Drawing, edit box: ToyBox, edit rng: Rng) {
  x = rng.float() * 2400.0
  match rng.below(6) {
    0 => made.add_furniture(Point { x, y: 300.0 }, Point { x: x + rng.float() * 900.0, y: 1300.0 })
    1 => made.add_furniture(Point { x: 1600.0 + x / 4.0, y: 0.0 }, Point { x: 2400.0, y: 900.0 })
    2 => made.room.furniture.clear()
    3 => made.room.width_cm = 100 + rng.below(141)
    4 => box.counts[:turntable] = rng.below(3)
    else => box.counts[:long_straight] = rng.below(9)
  }
}

test "whatever happens to its line, a turntable that was asked for is down or is accounted for" {
  set_time_limit(120s)
  var rng = random.new(4)
  for _ in 0..60 {
    var made = Drawing {}
    var box = holding([(:long_straight, 8), (:mini_straight, 6), (:turntable, 2)])
    made.add_stroke([Point { x: 300.0, y: 800.0 }, Point { x: 2000.0, y: 800.0 }])
    for _ in 0..5 {
      for end in Family { made, box }.built().dead_ends.filter(end => end.berth == :free) {
        made.toggle_turntable(end)
      }

      disturb(edit made, edit box, edit rng)
      built = Family { made, box }.built()
      wanted = built.dead_ends.filter(end => not end.requests.is_empty())
      expect wanted.size == made.requests.size and wanted.all(end => end.berth != :free)
      expect wanted.count(end => end.berth == :turntable) == built.layout.used(:turntable)
      expect built.layout.spare(:turntable) == 0 or wanted.all(end => end.berth != :none_left)
    }
  }
}

fn slid(take made: Drawing, x: Int, y: Int) -> Drawing {
  made.slide(Shift { x, y })
  made
}

const diagonal = Drawing { strokes: [[Spot { x: 300, y: 400 }, Spot { x: 1200, y: 900 }]] }

// What `diagonal` should be, once it has slid to lie between these spots.
fn line_between(from: Spot, to: Spot) -> Drawing {
  gone = Shift { x: from.x - 300, y: from.y - 400 }
  Drawing { strokes: [[from, to]], slid_since_kept: gone, slid_in_all: gone }
}

test "a drawing stops at each wall, and slides along it" {
  expect slid(diagonal, 5000, 30)
    == line_between(Spot { x: 1500, y: 430 }, Spot { x: 2400, y: 930 })
  expect slid(diagonal, -301, 30) == line_between(Spot { x: 0, y: 430 }, Spot { x: 900, y: 930 })
  expect slid(diagonal, 30, 701)
    == line_between(Spot { x: 330, y: 1100 }, Spot { x: 1230, y: 1600 })
  expect slid(diagonal, 30, -900) == line_between(Spot { x: 330, y: 0 }, Spot { x: 1230, y: 500 })
}

test "a move that comes to under 1 cm, or has nothing to slide, changes nothing" {
  greeting = Drawing { ..diagonal, is_welcome: true }
  expect slid(greeting, 7, -7) == greeting and slid(greeting, 9, 0) == greeting
  expect slid(greeting, 6, 8) == line_between(Spot { x: 306, y: 408 }, Spot { x: 1206, y: 908 })

  by_wall = slid(diagonal, -291, 0)
  expect slid(by_wall, -500, 0) == by_wall

  var furnished = Drawing { is_welcome: true }
  furnished.room.furniture.push(Block { left: 0, top: 0, right: 400, bottom: 400 })
  expect slid(furnished, 200, 200) == furnished
}

test "a request for a turntable that's beyond its stroke doesn't stop the move" {
  moved = slid(Drawing { ..diagonal, requests: [Spot { x: 250, y: 400 }] }, -300, 100)
  expect moved.strokes[0][0] == Spot { x: 0, y: 500 } and moved.requests == [Spot { x: 0, y: 500 }]
}

// Goes a millimeter at a time, until a step would take some place further off the floor.
fn nudges(wanted: Int, places: [Int], far_wall: Int) -> Int {
  step = if wanted < 0 { -1 } else { 1 }
  var gone = 0
  while gone != wanted {
    if places.any(at => if step < 0 { at + gone <= 0 } else { at + gone >= far_wall }) { break }
    gone += step
  }

  gone
}

test "on a floor of any size, a drawing slides as if it were nudged until it met a wall" {
  var rng = random.new(5)
  for _ in 0..200 {
    var made = any_drawing(edit rng)
    for _ in 0..rng.below(3) { made.add_furniture(somewhere(edit rng), somewhere(edit rng)) }
    made.requests = made.strokes.map(stroke => stroke[0])
    (made.room.width_cm, made.room.depth_cm) = (100 + rng.below(501), 100 + rng.below(501))
    spots = made.strokes.flat_map(stroke => stroke)
    reach = [20, 400, 5000][rng.below(3)]
    (x, y) = (rng.below(2 * reach) - reach, rng.below(2 * reach) - reach)
    across = nudges(x, spots.map(spot => Int(spot.x)), made.room.width_cm * 10)
    down = nudges(y, spots.map(spot => Int(spot.y)), made.room.depth_cm * 10)

    var expected = copy made
    if F64(across).hypot(F64(down)) >= 10.0 {
      for edit stroke in expected.strokes {
        for edit spot in stroke { spot = Spot { x: spot.x + across, y: spot.y + down } }
      }

      expected.requests = expected.strokes.map(stroke => stroke[0])
      expected.slid_since_kept = Shift { x: across, y: down }
      expected.slid_in_all = expected.slid_since_kept
    }

    expect slid(made, x, y) == expected
  }
}

test "a drawing's requests and both of its slides are saved under their old names" {
  saved = `{"room":{"width_cm":240,"depth_cm":160,"furniture":[]},"strokes":[],"turntables":[{"x":1,"y":2}],"is_welcome":false,"kept":[],"slid_by":{"x":3,"y":4},"joins":[],"moved_by":{"x":5,"y":6}}`
  made = Drawing {
    requests: [Spot { x: 1, y: 2 }],
    slid_since_kept: Shift { x: 3, y: 4 },
    slid_in_all: Shift { x: 5, y: 6 },
  }

  expect json.decode<Drawing>(saved) == made and json.encode(made) == saved
}
