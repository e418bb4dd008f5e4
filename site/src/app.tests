import test_tabs { css, open_tab }
import ./helpers { circle, draw, pieces_shown, settle, start_drawing, straight_line }

with test_tabs

test "a stroke becomes track when the pointer is let go, and is still there after a reload" {
  tab = open_tab("/")
  start_drawing(tab, circle())
  settle()
  expect tab.count(css(".stroke.wet")) == 1 and tab.count(css(".piece")) == 0
  tab.pointer_up()
  settle()
  expect pieces_shown(tab, "large_curve") == 8 and tab.count(css(".piece")) == 8

  draw(tab, straight_line())
  tab.reload()
  settle()
  expect pieces_shown(tab, "long_straight") == 5 and tab.count(css(".piece")) == 13
}
