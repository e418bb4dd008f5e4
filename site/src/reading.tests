import random
import ./doodles { curve, eight, oval }
import ./geometry { direction }
import ./ruler { distance_to_strokes }
import ./scenes { Scene }
import ./scribble { scribble_of }

// Its top is at (1400, 450), its bottom at (1400, 1450), and its right-hand end at (2200, 950).
fn ring(degrees: Int = 360) -> List<Point> { oval(1400.0, 950.0, 800.0, 500.0, degrees: degrees) }

fn lines_in(strokes: [List<Point>]) -> List<Line> { read(scribble_of(strokes)) }

fn summary(strokes: [List<Point>]) -> List<Text> {
  lines_in(strokes).map(line => match (line.is_ring, line.starts_on, line.ends_on) {
    (true, _, _) => "ring"
    (_, some(from), some(to)) => "from {from} to {to}"
    (_, some(from), none) => "from {from}"
    (_, none, some(to)) => "to {to}"
    (_, none, none) => "open"
  })
}

test "a loop may fall a little short, run on, or go round again" {
  for degrees in [344, 360, 380, 440, 720] {
    expect summary([ring(degrees: degrees)]) == ["ring"]
    expect lines_in([ring(degrees: degrees)])[0].trail.length().is_near(4140.0, 60.0)
  }

  expect summary([ring(degrees: 300)]) == ["open"]
}

test "a figure of eight is one ring, even if it starts where it crosses" {
  lines = lines_in([eight(1400.0, 950.0, 1000.0, 450.0)])
  expect lines.size == 1 and lines[0].is_ring and lines[0].trail.length() > 5000.0
}

test "a loop can be drawn in several strokes, in any order and direction" {
  whole = ring()
  parts: List<List<Point>> = [whole[..30], whole[60..].reversed(), whole[31..60]]
  expect summary(parts) == ["ring"]
  expect summary([whole[..45], whole[44..].reversed()]) == ["ring"]
}

test "each line knows its strokes, and a stroke that only goes over one isn't among them" {
  whole = ring()
  spur = curve([(1400.0, 500.0), (1400.0, 200.0)])
  further = curve([(1400.0, 200.0), (2000.0, 100.0)])
  strokes: List<List<Point>> = [whole[..45], spur, whole[44..], whole, further]
  expect lines_in(strokes).map(line => line.strokes) == [[0, 2], [1, 4]]
}

test "a side stroke is a branch, whichever way and whenever it's drawn" {
  spur = curve([(1400.0, 500.0), (1400.0, 100.0)])
  for strokes in [[ring(), spur], [ring(), spur.reversed()], [spur, ring()]] {
    expect summary(strokes) == ["ring", "from 0"]
    expect lines_in(strokes)[1].trail.first().y.is_near(400.0, 30.0)
  }
}

test "a branch from an open line comes after it, even if it was drawn first" {
  spur = curve([(1000.0, 500.0), (1600.0, 1400.0)])
  expect summary([spur, curve([(500.0, 500.0), (1500.0, 500.0)])]) == ["open", "from 0"]
}

test "a stroke across a loop joins it at both ends" {
  expect summary([ring(), curve([(1400.0, 430.0), (1400.0, 1400.0)])]) == ["ring", "from 0 to 0"]
}

test "a line that curls back into its own side is a reversing loop" {
  lasso = curve([
    (200.0, 900.0),
    (1500.0, 900.0),
    (2100.0, 900.0),
    (2100.0, 1500.0),
    (1400.0, 1500.0),
    (1000.0, 900.0),
  ])
  expect summary([lasso]) == ["to 0"]
}

test "dots, dashes and strokes that retrace the track add nothing" {
  dash = curve([(100.0, 100.0), (160.0, 100.0)])
  expect summary([[], [Point {}], dash, ring(), ring()[10..30]]) == ["ring"]
}

fn across(from: F64, to: F64, y: F64) -> List<Point> { curve([(from, y), (to, y)]) }

test "going over a line again doesn't make a loop of it" {
  line = across(500.0, 2000.0, 900.0)
  expect summary([line, across(505.0, 1990.0, 910.0)]) == ["open"]
  expect summary([line, across(1200.0, 2000.0, 905.0)]) == ["open"]

  longer = lines_in([line, across(500.0, 2600.0, 905.0)])
  expect longer.size == 1 and longer[0].trail.length().is_near(2100.0, 50.0)
}

test "going over a loop again doesn't make a second one" {
  expect summary([ring(), oval(1405.0, 945.0, 805.0, 505.0)]) == ["ring"]

  with_tail = ring() + curve([(2200.0, 950.0), (2700.0, 1600.0)])
  expect summary([ring(), with_tail]) == ["ring", "from 0"]
  expect summary([with_tail, with_tail]) == ["ring", "from 0"]
}

test "a loop can be drawn in two strokes that overlap" {
  expect summary([ring()[..55], ring()[45..] + ring()[..8]]) == ["ring"]
}

test "a stroke that overlaps both sides of a narrow gap closes it" {
  circle = oval(900.0, 900.0, 202.0, 202.0, degrees: 720)
  expect summary([circle[..78], circle[each(60, 70, 77)..each(91, 96, 105)]]) == ["ring"]
  halves = [across(200.0, 1000.0, 900.0), across(each(1110.0, 1180.0), 2200.0, 900.0)]
  expect summary([halves[0], halves[1], across(600.0, 1600.0, 905.0)]) == ["open"]
}

test "two lines side by side aren't a loop" {
  expect not summary([across(500.0, 2000.0, 900.0), across(500.0, 2000.0, 980.0)]).has("ring")
}

test "a stroke that ends by doubling back on itself isn't dropped" {
  corners = [(300.0, 300.0), (300.0, 1200.0), (2000.0, 1200.0), (1100.0, 1210.0)]
  stroke = corners.map(((x, y)) => Point { x, y })
  expect summary([stroke]) == ["open"] and lines_in([stroke])[0].trail.length() > 3400.0
}

// All or part of a path, in either direction, by a hand that drifts up to 3 cm from it.
fn retraced(path: [Point], edit rng: random.Rng) -> List<Point> {
  from = if rng.chance(0.5) { 0 } else { rng.below(path.size) }
  to = if rng.chance(0.5) { path.size } else { from + 1 + rng.below(path.size - from) }
  (phase, drift) = (rng.float() * 360.0, rng.float() * 30.0)
  again = List.filled_by(to - from, i => path[from + i] + direction(phase + F64(i * 4)) * drift)
  if rng.chance(0.5) { again } else { again.reversed() }
}

test "going over any part of any line again changes nothing" {
  set_time_limit(120s)
  for seed in 0..400 {
    var rng = random.new(seed)
    strokes = Scene(seed).strokes
    before = lines_in(strokes)
    for line in before {
      again = retraced(line.trail.points, edit rng)
      expect lines_in(strokes + [again]) == before
    }
  }
}

test "strokes that overlap, by any amount, make the one line or loop that they cover" {
  set_time_limit(120s)
  var rng = random.new(1)
  for _ in 0..300 {
    is_loop = rng.chance(0.5)
    whole = ring(degrees: 720)[..if is_loop { 91 + rng.below(10) } else { 70 }]
    cuts = [0, 15 + rng.below(10), 40 + rng.below(15), whole.size - 1]
    var parts = List.filled_by(
      3,
      i => whole[max(cuts[i] - rng.below(10), 0)..=cuts[i + 1]].map(point => point),
    )
    rng.shuffle(edit parts)
    for edit part in parts {
      if rng.chance(0.5) { part.reverse() }
    }

    expect summary(parts) == [if is_loop { "ring" } else { "open" }]
  }
}

test "all of a stroke is within 30 cm of a line, and all of a line within 10 cm of a stroke" {
  set_time_limit(120s)
  for seed in 0..400 {
    scene = Scene(seed)
    trails = lines_in(scene.strokes).map(line => line.trail.points)
    expect scene.points_to_build().all(point => distance_to_strokes(point, trails) <= 300.0)
    for point in trails.flat_map(trail => trail) {
      expect distance_to_strokes(point, scene.strokes) <= 100.0
    }
  }
}
