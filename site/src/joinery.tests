import ./doodles { curve, oval }
import ./examples { Example }
import ./family { Family, family_keeping }
import ./helpers { the_oval }
import ./toy_box { holding }

const short_line = curve([(600.0, 800.0), (1200.0, 800.0)])
const spur = curve([(1000.0, 350.0), (1500.0, 150.0), (2200.0, 150.0)])

test "a kept railway stays just as it is, however the box changes around it" {
  var family = Family { made: Example.all[each(0..4)].drawing() }
  family.keep()
  if each(true, false) { family.give_away_spares() } else { family.box.counts[:long_straight] = 50 }
  built = family.built()
  expect built.is_complete() and built.layout.pieces == family.made.kept_pieces()
}

test "kept track has first call on the box, even ahead of a new loop" {
  half = oval(600.0, 800.0, 200.0, 200.0, degrees: 180)
  var family = family_keeping([half], box: holding([(:large_curve, 8)]))
  var with_the_rest = Family { box: holding([(:large_curve, 4)]) }
  circle = oval(1600.0, 800.0, 200.0, 200.0)
  family.made.add_stroke(circle)
  with_the_rest.made.add_stroke(circle)
  family.expect_outcome(with_the_rest.outcome().0 + ["Line laid"])
}

test "a stroke carries on from a kept dead end, whichever end that is and whichever way it's drawn" {
  var family = family_keeping([short_line])
  corners = each([(120, 80), (180, 80), (180, 140)], [(60, 80), (20, 80), (20, 20)])
  family.draw_curve_ignoring_track(if each(true, false) { corners } else { corners.reversed() })
  family.expect_outcome(["Line laid"])
  expect family.built().layout.pieces.size > family.made.kept_pieces().size + 3

  family.give_away_spares()
  family.expect_outcome(["Line stops short"])
}

test "the part that's carried on can have a branch" {
  var family = family_keeping([short_line])
  (tip, far, fork) = each((120, 220, 180), (60, 10, 30))
  family.draw_curve_ignoring_track([(tip, 80), (far, 80)])
  family.draw_curve_ignoring_track([(fork, 80), (fork, 140)])
  family.expect_outcome(["Line laid", "Branch laid"])
}

test "a kept turntable stays, whatever is drawn near it or asked for elsewhere" {
  var family = family_keeping([short_line])
  family.box.counts[:turntable] = 2
  family.toggle_turntable(120, 80)
  family.keep()
  family.toggle_turntable(60, 80)
  family.box.counts[:turntable] = 1
  family.draw_curve_ignoring_track([(135, 20), (135, 140)])
  family.expect_outcome(["Line 1 laid", "Line 2 laid"])

  // It stays even if the line's other end can't be finished.
  family.give_away_spares()
  family.draw_curve_ignoring_track([(60, 80), (10, 80)])
  family.expect_outcome(["Line 1 not started", "Line 2 stops short"])

  family.toggle_turntable(120, 80)
  expect family.outcome().1 == family.made.kept[0].turntables()
}

test "a rubbed branch leaves its switch, which a new branch from there can use" {
  var family = family_keeping([the_oval(), spur])
  family.made.rub_out(Point { x: 2000.0, y: 150.0 })
  family.expect_outcome(["Loop closed"], taken_up: family.made.kept[1].pieces)

  family.keep()
  family.box.counts[:switch] = 1
  family.draw_curve_ignoring_track([(100, 35), (140, 15), (180, 10)])
  family.expect_outcome(["Loop closed", "Branch laid"])
}

test "a branch that gives way is fitted afresh from its own switch" {
  var family = family_keeping([the_oval(), spur])
  family.made.add_furniture(Point { x: 1800.0, y: 0.0 }, Point { x: 1900.0, y: 160.0 })
  (verdicts, lifted) = family.outcome()
  expect verdicts == ["Loop closed", "Branch laid"]
  expect not lifted.is_empty() and lifted.all(piece => family.made.kept[1].pieces.has(piece))
}

test "a stroke that closes a kept line lifts a few pieces where it arrives, and none where it starts" {
  open = oval(1200.0, 800.0, each(500.0, 730.0), each(350.0, 480.0), degrees: 260)
  var family = family_keeping([open])
  kept = copy family.made.kept[0].pieces
  (first, last) = (open[0], open[open.size - 1])
  closing = curve([(last.x, last.y), (first.x, last.y), (first.x, first.y)])
  is_forward = each(true, false)
  family.made.add_stroke(if is_forward { closing } else { closing.reversed() })
  (verdicts, lifted) = family.outcome()
  expect verdicts == ["Loop closed"] and lifted.size <= 4
  expect lifted == if is_forward { kept[..lifted.size] } else { kept[kept.size - lifted.size..] }

  family.give_away_spares()
  (short, lifted_in_vain) = family.outcome()
  expect short[0].starts_with("Loop open by") and lifted_in_vain.is_empty()
}

test "a stroke joins two kept lines into one" {
  var family = family_keeping([
    curve([(200.0, 400.0), (900.0, 400.0)]),
    curve([(2200.0, 1000.0), (1600.0, 1000.0)]),
  ])
  corners = [(90, 40), (120, 40), (130, 100), (160, 100)]
  family.draw_curve_ignoring_track(if each(true, false) { corners } else { corners.reversed() })
  family.expect_built_on(["Line laid"], 1)

  family.give_away_spares()
  family.expect_outcome(["Line stops short"])
}

test "a kept line is carried on into a reversing loop, whose switch is in the new track" {
  var family = family_keeping([curve([(100.0, 400.0), (600.0, 400.0)])])
  family.draw_curve_ignoring_track([(60, 40), (220, 40), (220, 120), (150, 120), (110, 40)])
  family.expect_outcome(["Reversing loop closed"])
}

test "nothing is lifted to meet one end of a line, if its other end can't be finished" {
  var family = family_keeping([
    curve([(500.0, 400.0), (900.0, 400.0)]),
    curve([(2200.0, 510.0), (1150.0, 430.0)]),
  ])
  family.draw_curve_ignoring_track([(90, 40), (115, 43)])
  expect not family.outcome().1.is_empty()

  family.made.add_furniture(Point { x: 0.0, y: 900.0 }, Point { x: 1200.0, y: 1000.0 })
  family.draw_curve_ignoring_track([(50, 40), (20, 40), (20, 150)])
  family.expect_outcome(["Line stops short"])
}

test "a kept reversing loop stays closed when its stem is carried on, and then carried on again" {
  var family = Family { made: Example.there_and_back.drawing() }
  family.keep()
  turntables = family.made.kept[0].turntables()
  is_outward = each(true, false)
  for corners in [[(35, 130), (15, 130), (15, 80)], [(15, 80), (15, 50), (15, 20)]] {
    family.draw_curve_ignoring_track(if is_outward { corners } else { corners.reversed() })
    family.expect_outcome(["Reversing loop closed"], taken_up: turntables)
  }
}

test "a stroke from the side of a kept line round to its dead end leaves it one line" {
  var family = family_keeping([curve([(200.0, 400.0), (1600.0, 400.0)])])
  family.draw_curve_ignoring_track([(90, 40), (140, 120), (220, 120), (220, 40), (160, 40)])
  family.expect_built_on(["Reversing loop closed"], 2)
}

test "a stroke that closes a kept line and then runs on makes a loop and a branch" {
  var family = family_keeping([oval(1000.0, 800.0, 700.0, 450.0, degrees: 270)])
  family.draw_curve_ignoring_track([(100, 35), (170, 35), (170, 80), (175, 110), (220, 140)])
  family.expect_built_on(["Loop closed", "Branch laid"], 2)
}
