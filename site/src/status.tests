import test_tabs { BrowserTab, css }
import ./doodles { curve, oval }
import ./geometry { Point }
import ./helpers {
  open_bare_floor, advice, circle, draw, headline, pieces_shown, position_of, press, put_furniture,
  set_count, set_width, settle, straight_line, the_oval, verdicts,
}

with test_tabs

test "the status names each line, and adds up the track" {
  tab = open_bare_floor()
  expect headline(tab) == "Scribble a railway"
  draw(tab, circle())
  draw(tab, straight_line())
  expect headline(tab) == "It fits!" and verdicts(tab) == ["Loop closed", "Line laid"]

  // That's 2π × 202 mm, and 5 × 216 mm.
  expect tab.texts(css("#facts")) == ["13 pieces, 2.3 m of track."]
  expect tab.count(css(".gap")) == 0
}

test "side strokes become switches" {
  tab = open_bare_floor()
  draw(tab, oval(1100.0, 900.0, 600.0, 400.0))
  draw(tab, curve([(1100.0, 500.0), (1500.0, 250.0), (1900.0, 200.0)]))
  draw(tab, curve([(1100.0, 1300.0), (700.0, 1480.0), (300.0, 1480.0)]))
  expect verdicts(tab) == ["Loop closed", "Branch 1 laid", "Branch 2 laid"]
  expect pieces_shown(tab, "switch") == 2

  set_count(tab, "switches", 0)
  expect verdicts(tab) == ["Loop closed", "Branch 1 has no switch", "Branch 2 has no switch"]
  expect headline(tab) == "No full fit found" and pieces_shown(tab, "switch") == 0
}

fn keep_only_large_curves(tab: BrowserTab, count: Int) {
  for size in ["long", "medium", "short", "mini"] { set_count(tab, "{size} straights", 0) }
  for kinds in ["small curves", "bridges"] { set_count(tab, kinds, 0) }
  set_count(tab, "large curves", count)
}

fn gap_mark(tab: BrowserTab, number: Int) -> Point {
  mark = css(":nth-child({number} of .gap)")
  (x, y) = (tab.attribute(mark, "cx"), tab.attribute(mark, "cy"))
  Point { x: x?.to_float() else F64.nan(), y: y?.to_float() else F64.nan() }
}

test "a loop that can't close stays on the floor, with its gap measured and marked" {
  tab = open_bare_floor()
  keep_only_large_curves(tab, 6)
  draw(tab, circle())

  // A quarter of the circle is missing, which is 32 cm, or 30 cm once the stroke is smoothed. Its
  // chord is √2 × 202 mm.
  expect headline(tab) == "No full fit found" and verdicts(tab) == ["Loop open by 30 cm"]
  expect pieces_shown(tab, "large_curve") == 6 and tab.count(css(".gap")) == 2
  (from, to) = (gap_mark(tab, 1), gap_mark(tab, 2))
  expect from.distance(to).is_near(285.7, 0.5)
  expect to.distance(position_of(tab, css(":nth-child(1 of .piece)"))) < 0.1

  set_count(tab, "large curves", 0)
  expect verdicts(tab) == ["Loop not started"] and tab.count(css(".stroke")) == 1
}

test "the page says which pieces would finish a loop, and they do" {
  tab = open_bare_floor()
  keep_only_large_curves(tab, 5)
  draw(tab, circle())
  expect tab.texts(css("#advice")) == ["It would fit if you added 3 large curves."]
  tab.click("Add to my box")
  expect not tab.is_visible("Add to my box")
  settle()
  expect tab.value("Number of large curves") == "8" and verdicts(tab) == ["Loop closed"]
}

test "a stroke that's drawn along a wall gets its track" {
  tab = open_bare_floor()
  draw(tab, curve([(200.0, 10.0), (2000.0, 10.0)]))
  expect headline(tab) == "It fits!" and verdicts(tab) == ["Line laid"]
  expect tab.texts(css("#facts"))[0].ends_with("1.8 m of track.")
}

test "a loop that can't close leaves its curves to one that can, whichever is drawn first" {
  set_time_limit(120s)
  (large, small) = (oval(800.0, 800.0, 600.0, 600.0), oval(1900.0, 800.0, 200.0, 200.0))
  tab = open_bare_floor()
  keep_only_large_curves(tab, 8)
  for kinds in ["switches", "turntables"] { set_count(tab, kinds, 0) }
  for stroke in [large, small] { draw(tab, stroke) }
  expect headline(tab) == "No full fit found"
  expect verdicts(tab) == ["Loop 1 not started", "Loop 2 closed"] and tab.count(css(".piece")) == 8

  tab.click("Clear")
  for stroke in [small, large] { draw(tab, stroke) }
  expect verdicts(tab) == ["Loop 1 closed", "Loop 2 not started"]
}

const across = curve([(200.0, 800.0), (2200.0, 800.0)])

fn put_furniture_from(tab: BrowserTab, left: F64) {
  put_furniture(tab, (left, 500.0), (2400.0, 1100.0))
}

test "a line that's mostly under the sofa stops short, and can still have a turntable" {
  tab = open_bare_floor()
  put_furniture_from(tab, 800.0)
  draw(tab, across)
  expect headline(tab) == "No full fit found" and verdicts(tab) == ["Line stops short"]
  expect tab.texts(css("#facts"))[0].ends_with(" 56 cm of track.")
  expect advice(tab)
    == "A line can't reach its end, because furniture is in the way. Move the furniture, or redraw the line."

  tab.press_in("Turntable at dead end 1", "enter")
  expect pieces_shown(tab, "turntable") == 1

  tab.click("Clear")
  put_furniture_from(tab, 2100.0)
  draw(tab, across)
  expect headline(tab) == "It fits!" and verdicts(tab) == ["Line laid"] and advice(tab) == ""
}

test "the advice says when it's furniture that keeps a loop open" {
  set_time_limit(120s)
  tab = open_bare_floor()
  draw(tab, the_oval())
  put_furniture(tab, (800.0, 0.0), (1200.0, 800.0))
  expect verdicts(tab) == ["Loop open by 45 cm"]
  expect advice(tab)
    == "A loop can't close, because furniture is in the way. Move the furniture, or redraw the loop."
}

test "the advice says when furniture cuts an open line, and only then" {
  set_time_limit(120s)
  tab = open_bare_floor()
  draw(tab, across)
  put_furniture(tab, (1000.0, 400.0), (1400.0, 1200.0))
  expect verdicts(tab) == ["Line stops short"]
  expect advice(tab)
    == "A line can't reach its end, because furniture is in the way. Move the furniture, or redraw the line."

  // No track can turn as sharply as this, and the furniture only covers its tip.
  tab.click("Clear")
  draw(tab, curve([(200.0, 40.0), (4400.0, 100.0), (200.0, 160.0)]))
  put_furniture(tab, (0.0, 120.0), (300.0, 400.0))
  expect advice(tab) == "Try a shorter stroke, with wider bends and more room around it."
}

test "furniture that stands just off a wall gets the blame too, unless the line is laid" {
  set_time_limit(3m)
  (to_right, to_top) = ([(200.0, 800.0), (2400.0, 800.0)], [(1200.0, 1500.0), (1200.0, 0.0)])
  tab = open_bare_floor()
  for (stroke, from, to) in [
    (to_right, (2100.0, 400.0), (2340.0, 1200.0)),
    (to_right, (2100.0, 400.0), (2360.0, 1200.0)),
    (to_right, (2100.0, 400.0), (2380.0, 1200.0)),
    (to_right, (2100.0, 400.0), (2400.0, 1200.0)),
    (to_top, (800.0, 30.0), (1600.0, 300.0)),
  ] {
    draw(tab, curve(stroke))
    put_furniture(tab, from, to)
    expect verdicts(tab) == ["Line laid"] or advice(tab).contains("furniture is in the way")
    press(tab, "Clear")
  }
}

test "a line that runs off a smaller floor stops short, until there's room again" {
  tab = open_bare_floor()
  draw(tab, across)
  set_width(tab, 120)
  expect headline(tab) == "No full fit found" and verdicts(tab) == ["Line stops short"]
  expect advice(tab)
    == "A line can't reach its end, because a wall is in the way. Make the floor larger, or redraw the line."

  set_width(tab, 240)
  expect headline(tab) == "It fits!" and verdicts(tab) == ["Line laid"]
}

fn left_out(tab: BrowserTab) -> List<Text> { tab.texts(css(".verdict .left-out span")) }

test "the bar says when other track crowds out a turntable, until it's back or isn't wanted" {
  set_time_limit(120s)
  tab = open_bare_floor()
  draw(tab, curve([(300.0, 800.0), (1200.0, 800.0)]))
  tab.press_in("Turntable at dead end 2", "enter")
  draw(tab, curve([(1350.0, 200.0), (1350.0, 1400.0)]))
  expect headline(tab) == "It fits!" and verdicts(tab) == ["Line 1 laid", "Line 2 laid"]
  expect left_out(tab) == ["1 turntable was left out, because there's no space."]

  press(tab, "Undo")
  expect pieces_shown(tab, "turntable") == 1 and left_out(tab).is_empty()
  press(tab, "Redo")
  press(tab, "Withdraw the request")
  expect headline(tab) == "It fits!" and left_out(tab).is_empty()

  // The dead end's own button withdraws it too, and then it stays away though there's space.
  press(tab, "Undo")
  expect left_out(tab).size == 1
  tab.press_in("Turntable at dead end 2", "enter")
  expect left_out(tab).is_empty()
  tab.click("Rub out")
  draw(tab, [Point { x: 1350.0, y: 300.0 }])
  expect verdicts(tab) == ["Line laid"] and pieces_shown(tab, "turntable") == 0
}

test "the bar says when the box has run out of turntables" {
  set_time_limit(120s)
  tab = open_bare_floor()
  set_count(tab, "turntables", 2)
  draw(tab, curve([(400.0, 800.0), (2000.0, 800.0)]))
  for end in [1, 2] { tab.press_in("Turntable at dead end {end}", "enter") }
  set_count(tab, "turntables", 1)
  expect headline(tab) == "It fits!" and pieces_shown(tab, "turntable") == 1
  expect left_out(tab) == ["1 turntable was left out, because the box has none left."]

  set_count(tab, "turntables", 2)
  expect pieces_shown(tab, "turntable") == 2 and left_out(tab).is_empty()

  set_count(tab, "turntables", 0)
  expect left_out(tab) == ["2 turntables were left out, because the box has none left."]
  press(tab, "Withdraw the requests")
  expect left_out(tab).is_empty()
}

test "the bar says when a turntable's line isn't finished" {
  tab = open_bare_floor()
  draw(tab, across)
  tab.press_in("Turntable at dead end 1", "enter")
  tab.click("Furniture")
  draw(tab, curve([(1000.0, 0.0), (1200.0, 1600.0)]))
  expect left_out(tab) == ["1 turntable was left out, because the line isn't finished."]
  press(tab, "Withdraw the request")
  expect verdicts(tab) == ["Line stops short"] and left_out(tab).is_empty()
}
