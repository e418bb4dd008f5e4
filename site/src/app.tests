import test_tabs { css, open_tab }
import ./doodles
import ./helpers {
  circle, draw, expect_circle, headline, open_bare_floor, pieces_shown, position_of, press,
  press_keys, settle, start_drawing, straight_line, thinned, verdicts,
}

with test_tabs

test "a stroke becomes track when the pointer is let go, and is still there after a reload" {
  tab = open_bare_floor()
  start_drawing(tab, thinned(circle()))
  settle()
  expect tab.count(css(".stroke.wet")) == 1 and tab.count(css(".piece")) == 0
  tab.pointer_up()
  settle()
  expect pieces_shown(tab, "large_curve") == 8 and tab.count(css(".piece")) == 8

  draw(tab, straight_line())
  tab.reload()
  settle()
  expect pieces_shown(tab, "long_straight") == 5 and tab.count(css(".piece")) == 13
}

test "README.md's first railway goes just as it's shown" {
  set_time_limit(120s)
  tab = open_tab("/")
  press(tab, "Clear")
  for _ in 0..20 {
    if not tab.is_focused("Pen") { tab.press("tab") }
  }

  expect headline(tab) == "Scribble a railway" and tab.is_focused("Pen")
  for (way, times) in [("right", 4), ("down", 3), ("left", 4), ("up", 3)] {
    press_keys(tab, "space{" shift+{way}".repeat(times)}")
  }

  press_keys(tab, "enter")
  expect headline(tab) == "It fits!" and verdicts(tab) == ["Loop closed"]
  expect tab.texts(css("#facts"))[0].starts_with("19 pieces, 3.2 m of track.")

  press_keys(tab, "shift+right shift+right shift+right shift+right")
  press_keys(tab, "space shift+right shift+right enter")
  expect verdicts(tab) == ["Loop closed", "Branch laid"] and pieces_shown(tab, "switch") == 1

  draw(tab, [position_of(tab, "Turntable at dead end 1")])
  expect tab.texts(css("#facts"))[0].starts_with("26 pieces, 4.0 m of track.")

  tab.click("Laying guide")
  expect tab.texts(css(".steps p"))[0]
    == "Start 65 cm from the left wall and 50 cm from the top one, heading straight for the spot 239 cm from the left wall and 50 cm from the top one."
  steps = tab.texts(css(".steps li"))
  expect steps.first() == "1 1 medium straight"
  expect steps.last() == "26 1 turntable, on the end of piece 25"
}

test "a newcomer sees an example, which makes way for their first stroke and no later one" {
  tab = open_tab("/")
  settle()
  expect verdicts(tab) == ["Loop closed", "Branch laid"] and tab.count(css(".furniture")) == 2
  expect tab.is_visible("Draw anywhere to replace this example.")

  draw(tab, circle())
  draw(tab, straight_line())
  expect verdicts(tab) == ["Loop closed", "Line laid"] and tab.count(css(".furniture")) == 0
}

test "an example from the menu can be added to, and can be undone" {
  tab = open_bare_floor()
  draw(tab, circle())
  tab.click("Examples")
  tab.click("Station with a passing loop")
  draw(tab, doodles.curve([(900.0, 700.0), (1400.0, 700.0)]))
  expect verdicts(tab) == ["Loop closed", "Link joined at both ends", "Line laid"]

  for _ in 0..2 { tab.click("Undo") }
  settle()
  expect tab.count(css(".piece")) == 8
}

// The distance between a piece's two ends, in millimeters. A curve's is 2r sin 22.5°.
table chord(kind: Str) -> F64 {
  "long_straight"   => 216.0
  "medium_straight" => 144.0
  "short_straight"  => 108.0
  "mini_straight"   => 54.0
  "large_curve"     => 154.6
  "small_curve"     => 84.2
  else              => F64.nan()
}

test "in a loop that's called closed, each piece that's drawn reaches the next" {
  tab = open_bare_floor()
  draw(tab, doodles.curve([
    (900.0, 300.0), (2000.0, 400.0), (1700.0, 1400.0), (300.0, 1100.0), (400.0, 350.0),
    (900.0, 300.0),
  ]))
  tab.click("Stop the train")
  expect verdicts(tab) == ["Loop closed"]

  count = tab.count(css(".piece"))
  targets = List.filled_by(count, i => Text(css(":nth-child({i + 1} of .piece)")))
  starts = targets.map(target => position_of(tab, target))
  for i, target in targets {
    reach = chord(tab.attribute(target, "data-kind") else "")

    // The usual play is 2 mm, and the page rounds positions to a tenth.
    expect starts[i].distance(starts[(i + 1) % count]).is_near(reach, 2.2)
  }
}

test "a saved drawing or box that can't be read gives way to the usual ones" {
  tab = open_tab("/")
  tab.store(:local, "drawing", `{"room":{"width_cm":0},"strokes":[]}`)
  tab.store(:local, "toy-box", `{"counts":[["switch",-3]]}`)
  tab.reload()
  settle()
  expect verdicts(tab) == ["Loop closed", "Branch laid"]
}

test "pressing things at random never breaks the page" {
  set_time_limit(3m)
  tab = open_tab("/")
  tab.set_frame_rate(4)
  tab.run_random_steps(60)
}

test "a circle that's drawn clockwise is shown with curves that bend right" {
  tab = open_bare_floor()
  draw(tab, circle())

  // A large curve's outer edge has a radius of 222 mm, and its inner edge one of 182 mm.
  outline = tab.attribute(css(":nth-child(1 of .piece) .face"), "d") else ""
  expect outline.contains("-20.0 A 222.0 222.0 0 0 1 157.0 45.0 L 128.7 73.3 A 182.0 182.0 0 0 0")
  expect_circle(tab, List.filled_by(8, i => Text(css(":nth-child({i + 1} of .piece)"))))
}
