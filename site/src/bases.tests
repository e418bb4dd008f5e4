import ./doodles { curve, oval }
import ./family { Family, family_keeping }
import ./helpers { the_oval }

// Its right-hand end is at (150, 80).
fn with_kept_line(is_turned: Bool, has_turntable: Bool) -> Family {
  stroke = curve([(200.0, 800.0), (1500.0, 800.0)])
  var family = family_keeping([if is_turned { stroke.reversed() } else { stroke }])
  if has_turntable { family.toggle_turntable(150, 80) }
  family.keep()
  family
}

test "a new line that passes a kept dead end gets a switch, and the kept line meets it" {
  set_time_limit(120s)
  var family = with_kept_line(each(true, false), each(true, false))
  is_ring = each(true, false)
  if is_ring {
    family.made.add_stroke(oval(1850.0, 800.0, 350.0, 550.0))
  } else {
    family.draw_curve_ignoring_track([(110, 20), (190, 140)])
  }

  family.expect_built_on([if is_ring { "Loop closed" } else { "Line laid" }, "Branch laid"], 1)
  expect family.outcome().1.size <= 4
}

test "if there's no switch, the kept line stays laid and the new one is unfinished" {
  set_time_limit(120s)
  var family = with_kept_line(each(true, false), each(true, false))
  family.box.counts[:switch] = 0
  family.draw_curve_ignoring_track([(158, 10), (158, 150)])
  family.expect_outcome(["Line 1 has no switch", "Line 2 laid"])
}

test "a kept branch whose dead end is passed becomes a link, or else stays a branch" {
  set_time_limit(120s)
  var family =
    family_keeping([the_oval(), curve([(1650.0, 650.0), (1900.0, 700.0), (2200.0, 1000.0)])])
  family.draw_curve_ignoring_track([(225, 20), (225, 150)])
  family.expect_built_on(["Loop closed", "Line laid", "Link joined at both ends"], 1)
  family.box.counts[:switch] = 1
  family.expect_outcome(["Loop closed", "Line has no switch", "Branch laid"])
}

test "a stroke between a kept dead end and a kept loop joins them" {
  set_time_limit(120s)
  var family = family_keeping([the_oval(), curve([(2200.0, 1500.0), (2200.0, 700.0)])])
  corners = [(220, 70), (220, 20), (150, 20), (100, 35)]
  family.draw_curve_ignoring_track(if each(true, false) { corners } else { corners.reversed() })
  family.expect_built_on(["Loop closed", "Branch laid"], 2)
}

test "a loop that's drawn right over a kept line is built around its track" {
  var family = family_keeping([the_oval()[10..35]])
  family.made.add_stroke(the_oval())
  family.expect_built_on(["Loop closed"], 1)
}
