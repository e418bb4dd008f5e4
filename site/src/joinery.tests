import ./doodles { curve, oval }
import ./examples { Example }
import ./family { Family, family_keeping }
import ./helpers { the_oval }
import ./toy_box { holding }

const short_line = curve([(600.0, 800.0), (1200.0, 800.0)])
const spur = curve([(1000.0, 350.0), (1500.0, 150.0), (2200.0, 150.0)])

test "a kept railway stays just as it is, however the box changes around it" {
  var family = Family { made: Example.all[each(0..4)].drawing() }
  family.keep()
  if each(true, false) { family.give_away_spares() } else { family.box.counts[:long_straight] = 50 }
  built = family.built()
  expect built.is_complete() and built.layout.pieces == family.made.kept_pieces()
}

test "kept track has first call on the box, even ahead of a new loop" {
  half = oval(600.0, 800.0, 200.0, 200.0, degrees: 180)
  var family = family_keeping([half], box: holding([(:large_curve, 8)]))
  var with_the_rest = Family { box: holding([(:large_curve, 4)]) }
  circle = oval(1600.0, 800.0, 200.0, 200.0)
  family.made.add_stroke(circle)
  with_the_rest.made.add_stroke(circle)
  family.expect_outcome(with_the_rest.outcome().0 + ["Line laid"])
}

test "a stroke carries on from a kept dead end, whichever end that is and whichever way it's drawn" {
  var family = family_keeping([short_line])
  corners = each([(120, 80), (180, 80), (180, 140)], [(60, 80), (20, 80), (20, 20)])
  family.draw(if each(true, false) { corners } else { corners.reversed() })
  family.expect_outcome(["Line laid"])
  expect family.built().layout.pieces.size > family.made.kept_pieces().size + 3

  family.give_away_spares()
  family.expect_outcome(["Line stops short"])
}

test "the part that's carried on can have a branch" {
  var family = family_keeping([short_line])
  (tip, far, fork) = each((120, 220, 180), (60, 10, 30))
  family.draw([(tip, 80), (far, 80)])
  family.draw([(fork, 80), (fork, 140)])
  family.expect_outcome(["Line laid", "Branch laid"])
}

test "a kept turntable stays, whatever is drawn near it or asked for elsewhere" {
  var family = family_keeping([short_line])
  family.box.counts[:turntable] = 2
  family.toggle_turntable(120, 80)
  family.keep()
  family.toggle_turntable(60, 80)
  family.box.counts[:turntable] = 1
  family.draw([(135, 20), (135, 140)])
  family.expect_outcome(["Line 1 laid", "Line 2 laid"])

  // It stays even if the line's other end can't be finished.
  family.give_away_spares()
  family.draw([(60, 80), (10, 80)])
  family.expect_outcome(["Line 1 not started", "Line 2 stops short"])

  family.toggle_turntable(120, 80)
  expect family.outcome().1 == family.made.kept[0].turntables()
}

test "a rubbed branch leaves its switch, which a new branch from there can use" {
  var family = family_keeping([the_oval(), spur])
  family.made.rub_out(Point { x: 2000.0, y: 150.0 })
  family.expect_outcome(["Loop closed"], taken_up: family.made.kept[1].pieces)

  family.keep()
  family.box.counts[:switch] = 1
  family.draw([(100, 35), (140, 15), (180, 10)])
  family.expect_outcome(["Loop closed", "Branch laid"])
}

test "a branch that gives way is fitted afresh from its own switch" {
  var family = family_keeping([the_oval(), spur])
  family.made.add_furniture(Point { x: 1800.0, y: 0.0 }, Point { x: 1900.0, y: 160.0 })
  (verdicts, lifted) = family.outcome()
  expect verdicts == ["Loop closed", "Branch laid"]
  expect not lifted.is_empty() and lifted.all(piece => family.made.kept[1].pieces.has(piece))
}
