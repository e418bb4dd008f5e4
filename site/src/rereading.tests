import ./doodles { curve, oval }
import ./family { Family, family_keeping }

// A line, and a branch that's drawn along it for 40 cm before it turns off.
fn with_branch() -> Family {
  var family = family_keeping([curve([(50.0, 1300.0), (2000.0, 1300.0)])])
  family.draw_curve_ignoring_track([(60, 127), (100, 127), (110, 80), (110, 20)])
  family.keep()
  family
}

test "a kept branch stays laid when its host is carried on round to its side" {
  var family = with_branch()
  family.draw_curve_ignoring_track([(200, 130), (225, 130), (225, 50), (150, 50), (110, 70)])
  (verdicts, _) = family.outcome()
  expect verdicts == ["Line laid", "Branch laid"]
}

test "a kept branch stays on its switch when a new line passes its start" {
  var family = with_branch()
  family.give_away_spares()
  family.made.add_stroke(oval(600.0, 1000.0, 250.0, 270.0))
  family.expect_outcome(["Loop not started", "Line laid", "Branch laid"])
}

test "a stroke between a kept line's end and its branch's makes one loop, whichever way it's drawn" {
  var family = with_branch()
  corners = [(200, 130), (225, 130), (225, 8), (110, 5), (110, 20)]
  family.draw_curve_ignoring_track(if each(true, false) { corners } else { corners.reversed() })
  family.expect_built_on(["Reversing loop closed"], 1)
}
