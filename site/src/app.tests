import test_tabs { css, open_tab }
import ./doodles
import ./helpers {
  open_bare_floor, circle, draw, pieces_shown, settle, start_drawing, straight_line, verdicts,
}

with test_tabs

test "a stroke becomes track when the pointer is let go, and is still there after a reload" {
  tab = open_bare_floor()
  start_drawing(tab, circle())
  settle()
  expect tab.count(css(".stroke.wet")) == 1 and tab.count(css(".piece")) == 0
  tab.pointer_up()
  settle()
  expect pieces_shown(tab, "large_curve") == 8 and tab.count(css(".piece")) == 8

  draw(tab, straight_line())
  tab.reload()
  settle()
  expect pieces_shown(tab, "long_straight") == 5 and tab.count(css(".piece")) == 13
}

test "a newcomer sees an example, which makes way for their first stroke and no later one" {
  tab = open_tab("/")
  settle()
  expect verdicts(tab) == ["Loop closed", "Branch laid"] and tab.count(css(".furniture")) == 2
  expect tab.is_visible("Draw anywhere to replace this example.")

  draw(tab, circle())
  draw(tab, straight_line())
  expect verdicts(tab) == ["Loop closed", "Line laid"] and tab.count(css(".furniture")) == 0
}

test "an example from the menu can be added to, and can be undone" {
  tab = open_bare_floor()
  draw(tab, circle())
  tab.click("Examples")
  tab.click("Station with a passing loop")
  draw(tab, doodles.curve([(900.0, 700.0), (1400.0, 700.0)]))
  expect verdicts(tab) == ["Loop closed", "Link joined at both ends", "Line laid"]

  for _ in 0..2 { tab.click("Undo") }
  settle()
  expect tab.count(css(".piece")) == 8
}
