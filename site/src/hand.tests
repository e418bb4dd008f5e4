import test_tabs { BrowserTab, css, open_tab }
import ./doodles { curve }
import ./helpers {
  open_bare_floor, advice, circle, draw, pieces_shown, position_of, press_keys, set_count, settle,
  start_drawing, straight_line, verdicts,
}

with test_tabs

const plan = css(".floor")

fn strokes(tab: BrowserTab) -> Int { tab.count(css(".stroke")) }

test "each stroke is one step to undo and redo, and so is Clear" {
  tab = open_bare_floor()
  expect tab.is_disabled("Undo") and tab.is_disabled("Redo")
  draw(tab, circle())
  draw(tab, straight_line())
  tab.click("Clear")
  settle()
  expect strokes(tab) == 0 and tab.count(css(".piece")) == 0 and tab.is_disabled("Clear")

  tab.click("Undo")
  tab.press("ctrl+z")
  settle()
  expect verdicts(tab) == ["Loop closed"]
  tab.click("Redo")
  settle()
  expect verdicts(tab) == ["Loop closed", "Line laid"]
}

test "a tap draws nothing, and Escape or another tool drops a stroke that's under way" {
  tab = open_bare_floor()
  draw(tab, straight_line())
  draw(tab, [Point { x: 300.0, y: 300.0 }])
  for key in ["escape", "f"] {
    start_drawing(tab, curve([(300.0, 300.0), (900.0, 600.0)]))
    expect strokes(tab) == 2
    tab.press(key)
    tab.pointer_up()
    expect strokes(tab) == 1 and tab.count(css(".furniture")) == 0
  }
}

test "a second finger doesn't join in, and a touch that's interrupted leaves nothing" {
  tab = open_bare_floor()
  tab.finger_down(plan, 500.0, 800.0)
  tab.finger_down(plan, 500.0, 200.0, finger: 2)
  tab.finger_move(plan, 900.0, 200.0, finger: 2)
  tab.finger_up(finger: 2)
  tab.finger_move(plan, 1580.0, 800.0)
  tab.finger_up()
  settle()
  expect verdicts(tab) == ["Line laid"] and tab.count(css(".piece")) == 5

  tab.finger_down(plan, 500.0, 200.0)
  tab.finger_move(plan, 1500.0, 200.0)
  tab.cancel_touch()
  expect strokes(tab) == 1
}

test "a stroke that leaves the floor is kept at the wall" {
  tab = open_bare_floor()
  draw(tab, curve([(1500.0, 800.0), (2500.0, 800.0)]))
  expect verdicts(tab) == ["Line laid"]
  expect (tab.attribute(css(".stroke"), "d") else "").contains("L 2400.0 ")
}

test "furniture gets in the track's way until it's rubbed out" {
  tab = open_bare_floor()
  draw(tab, straight_line())
  tab.click("Furniture")
  draw(tab, curve([(1200.0, 1590.0), (1000.0, 800.0)]))
  expect verdicts(tab) == ["Line stops short"]
  expect advice(tab)
    == "A line can't reach its end, because furniture is in the way. Move the furniture, or redraw the line."

  tab.click("Rub out")
  draw(tab, [Point { x: 1100.0, y: 900.0 }])
  expect verdicts(tab) == ["Line laid"] and tab.count(css(".furniture")) == 0
}

test "track is fitted afresh round new furniture, and a turntable keeps off it" {
  tab = open_bare_floor()
  draw(tab, curve([(300.0, 800.0), (2028.0, 800.0)]))
  tab.click("Furniture")
  draw(tab, curve([(1100.0, 300.0), (1300.0, 810.0)]))
  expect verdicts(tab) == ["Line laid"] and tab.count(css(".piece")) > 8

  draw(tab, curve([(20.0, 500.0), (200.0, 1100.0)]))
  tab.press_in("Turntable at dead end 1", "enter")
  expect tab.is_visible("There isn't room for a turntable there.")
  expect pieces_shown(tab, "turntable") == 0
}

test "rubbing out takes the nearest stroke, and nothing from bare floor" {
  tab = open_bare_floor()
  draw(tab, circle())
  draw(tab, straight_line())
  tab.press("r")
  draw(tab, [Point { x: 2000.0, y: 300.0 }])
  expect strokes(tab) == 2
  draw(tab, [Point { x: 900.0, y: 1120.0 }])
  expect verdicts(tab) == ["Line laid"]
}

test "another tab's drawing shows here, and can't be undone from here" {
  (here, there) = (open_bare_floor(), open_tab("/"))
  draw(here, straight_line())
  draw(there, circle())
  expect verdicts(here) == ["Loop closed", "Line laid"] and here.is_disabled("Undo")
}

// These are the middles of the turntables that `straight_line` could have.
const left_end = Point { x: 415.0, y: 1400.0 }
const right_end = Point { x: 1665.0, y: 1400.0 }

test "a tap at a dead end adds a turntable or takes it away, and the box's one isn't used twice" {
  tab = open_bare_floor()
  draw(tab, straight_line())
  draw(tab, [right_end])
  expect pieces_shown(tab, "turntable") == 1
  expect tab.attribute("Turntable at dead end 2", "aria-pressed") == "true"

  draw(tab, [left_end])
  expect tab.is_visible("There's no turntable left in your box.")
  draw(tab, [right_end])
  expect pieces_shown(tab, "turntable") == 0

  tab.press_in("Turntable at dead end 1", "enter")
  tab.reload()
  settle()
  expect tab.attribute("Turntable at dead end 1", "aria-pressed") == "true"
  set_count(tab, "turntables", 0)
  expect pieces_shown(tab, "turntable") == 0
}

test "a turntable can be rubbed out by itself, and goes with its line" {
  tab = open_bare_floor()
  draw(tab, straight_line())
  draw(tab, [right_end])
  tab.click("Rub out")
  draw(tab, [right_end])
  expect pieces_shown(tab, "turntable") == 0 and strokes(tab) == 1

  tab.click("Undo")
  draw(tab, [Point { x: 1000.0, y: 1400.0 }])
  tab.click("Draw")
  draw(tab, straight_line())
  expect pieces_shown(tab, "turntable") == 0 and strokes(tab) == 1
}

test "a stroke that starts at a dead end carries the line on" {
  tab = open_bare_floor()
  draw(tab, straight_line())
  draw(tab, curve([(1640.0, 1400.0), (2000.0, 1400.0), (2000.0, 800.0)]))
  expect verdicts(tab) == ["Line laid"] and tab.count(css(".piece")) > 8
}

test "the right-hand button does nothing" {
  tab = open_bare_floor()
  draw(tab, straight_line())
  tab.click("Rub out")
  tab.point_at(plan, 1000.0, 1400.0)
  tab.right_click(plan)
  expect strokes(tab) == 1
}

test "rubbing out a line leaves the turntable of the line beside it" {
  tab = open_bare_floor()
  draw(tab, straight_line())
  draw(tab, curve([(500.0, 1180.0), (1580.0, 1180.0)]))
  draw(tab, [right_end])
  tab.click("Rub out")
  draw(tab, [Point { x: 1000.0, y: 1180.0 }])
  expect strokes(tab) == 1 and pieces_shown(tab, "turntable") == 1
}

test "pressing on furniture rubs that out, and not the line that passes by" {
  tab = open_bare_floor()
  draw(tab, straight_line())
  tab.click("Furniture")
  draw(tab, curve([(900.0, 1200.0), (1100.0, 1350.0)]))
  tab.click("Rub out")
  draw(tab, [Point { x: 1000.0, y: 1280.0 }])
  expect strokes(tab) == 1 and tab.count(css(".furniture")) == 0
}

test "a line that a smaller floor leaves out of sight is set aside until there's room again" {
  tab = open_bare_floor()
  draw(tab, circle())
  draw(tab, curve([(1600.0, 300.0), (1600.0, 1300.0)]))
  tab.type("Width (cm)", "150")
  tab.press("enter")
  settle()
  expect verdicts(tab) == ["Loop closed"]

  tab.click("Rub out")
  draw(tab, [Point { x: 1490.0, y: 400.0 }])
  tab.type("Width (cm)", "240")
  tab.press("enter")
  settle()
  expect verdicts(tab) == ["Loop closed", "Line laid"]
}

test "a loop can be drawn with the keyboard alone" {
  tab = open_bare_floor()
  tab.focus("Pen")
  for side in ["right", "down", "left", "up"] {
    press_keys(tab, "space shift+{side} shift+{side} shift+{side}")
  }

  expect tab.count(css(".stroke.wet")) == 1 and tab.count(css(".piece")) == 0
  press_keys(tab, "enter")
  expect verdicts(tab) == ["Loop closed"] and tab.is_focused("Pen")
}

test "with every tool, the keys do just what the pointer does" {
  set_time_limit(120s)
  tab = open_bare_floor()
  draw(tab, curve([(300.0, 800.0), (2000.0, 800.0)]))
  before = tab.stored(:local, "drawing")
  for tool in Tool.all {
    tab.click(tool.label)
    draw(tab, curve([(500.0, 500.0), (1025.0, 725.0)]))
    by_pointer = tab.stored(:local, "drawing")
    expect by_pointer != before
    tab.click("Undo")

    tab.focus("Pen")
    press_keys(tab, "space shift+right shift+right right shift+down up enter")
    expect tab.stored(:local, "drawing") == by_pointer
    press_keys(tab, "ctrl+z shift+left shift+left left shift+up down")
  }
}

test "the pen stops at a wall, Escape drops its stroke, and the pointer can take over" {
  tab = open_bare_floor()
  tab.focus("Pen")
  expect tab.is_visible("Arrows move. Space sets a corner, Enter ends.")
  press_keys(tab, "space shift+left shift+left shift+left right")
  expect position_of(tab, "Pen") == Point { x: 25.0, y: 500.0 } and strokes(tab) == 1
  press_keys(tab, "escape enter")
  expect strokes(tab) == 0

  press_keys(tab, "space shift+down")
  start_drawing(tab, straight_line())
  press_keys(tab, "shift+down enter")
  tab.pointer_up()
  settle()
  expect strokes(tab) == 1 and pieces_shown(tab, "long_straight") == 5
}
