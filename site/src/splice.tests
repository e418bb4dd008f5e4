import random { Rng }
import ./doodles { curve, oval }
import ./family { Family, family_keeping }
import ./geometry { direction }
import ./helpers { the_oval }
import ./ruler { points_along }
import ./sweep { expect_test_run }
import ./train

// An oval or a lopsided loop, clockwise about the middle of the floor.
fn any_loop(edit rng: Rng) -> List<Point> {
  (across, down) = (400.0 + rng.float() * 400.0, 300.0 + rng.float() * 200.0)
  if rng.chance(0.5) { return oval(1200.0, 800.0, across, down) }
  (left, right, top, bottom) = (1200.0 - across, 1200.0 + across, 800.0 - down, 800.0 + down)
  skew = rng.float() * 200.0
  points_along(curve([
    (1200.0, top),
    (right, top + skew),
    (right - skew, bottom),
    (left, bottom - skew),
    (left, top),
    (1200.0, top),
  ]))
}

test "a siding can be added anywhere on a kept loop, for at most 4 pieces in a row" {
  set_time_limit(120s)
  var rng = random.new(each(0..30))
  ring = any_loop(edit rng)
  var family = family_keeping([ring])
  at = rng.below(ring.size - 1)
  outward = ring[at].heading_to(ring[at + 1]) - 30.0 - rng.float() * 120.0
  family.made.add_stroke(points_along([ring[at], ring[at] + direction(outward) * 500.0]))
  family.expect_built_on(["Loop closed", "Branch laid"], 1)
}

test "a short cut can be added across a kept loop, for at most 4 in a row at each end" {
  set_time_limit(120s)
  var rng = random.new(each(0..15))
  ring = any_loop(edit rng)
  var family = family_keeping([ring])
  at = rng.below(ring.size)
  (from, to) = (ring[at], ring[(at + ring.size / 3 + rng.below(ring.size / 4)) % ring.size])
  family.made.add_stroke(curve([(from.x, from.y), (1200.0, 800.0), (to.x, to.y)]))
  family.expect_built_on(["Loop closed", "Link joined at both ends"], 2)
}

test "the kept oval takes a siding that has a sharp corner, and one engine runs over all of it" {
  var family = family_keeping([the_oval()])
  corners = [(1000.0, 350.0), (1500.0, 150.0), (2200.0, 150.0)]
  family.made.add_stroke(corners.map(((x, y)) => Point { x, y }))
  family.expect_built_on(["Loop closed", "Branch laid"], 1)
  expect train.engines_for(family.built().layout).size == 1
  expect_test_run(family.built())
}

test "nothing is lifted for a side line that can't be finished" {
  set_time_limit(120s)
  var family = family_keeping([the_oval()])
  family.draw_curve_ignoring_track([(100, 35), (150, 15), (220, 15)])
  family.made.add_furniture(Point { x: 1700.0, y: 0.0 }, Point { x: 1800.0, y: 500.0 })
  family.expect_outcome(["Loop closed", "Branch stops short"])
}

test "a link that gets only one switch leaves it to a later branch" {
  set_time_limit(120s)
  var family = family_keeping([the_oval()])
  family.box.counts[:switch] = 1
  family.draw_curve_ignoring_track([(50, 48), (100, 80), (100, 125)])
  family.expect_outcome(["Loop closed", "Link has no switch"])
  family.draw_curve_ignoring_track([(100, 35), (150, 15), (220, 15)])
  family.expect_built_on(["Loop closed", "Link has no switch", "Branch laid"], 1)
}

test "a lifted piece is used again, so a switch alone can add a branch" {
  var family = family_keeping([oval(1000.0, 800.0, 202.0, 202.0)])
  family.give_away_spares()
  family.box.counts[:switch] = 1
  family.draw_curve_ignoring_track([(100, 60), (118, 59), (130, 54)])
  family.expect_built_on(["Loop closed", "Branch laid"], 1)
}

test "a new switch leaves alone the switch of a kept branch, and a kept turntable" {
  var family = family_keeping([curve([(300.0, 800.0), (1500.0, 800.0)])])
  family.draw_curve_ignoring_track([(70, 80), (100, 50), (160, 40)])
  family.toggle_turntable(150, 80)
  family.keep()
  x = each(75, 90, 130)
  family.draw_curve_ignoring_track([(x, 80), (x + 30, 110), (x + 30, 150)])
  family.expect_built_on(["Line laid", "Branch 1 laid", "Branch 2 laid"], 1)
  expect family.outcome().1.all(piece => not (piece.shape.kind is :switch | :turntable))
}

test "a kept line is carried on into a reversing loop, whose switch is in the kept track" {
  var family = family_keeping([curve([(200.0, 400.0), (1600.0, 400.0)])])
  family.draw_curve_ignoring_track([(160, 40), (220, 40), (220, 120), (140, 120), (90, 40)])
  family.expect_built_on(["Reversing loop closed"], 2)
}
