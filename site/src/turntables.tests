// Requests for turntables, each of which belongs to one dead end.
import test_tabs { BrowserTab, css }
import ./doodles { curve }
import ./geometry { Point }
import ./helpers { draw, open_bare_floor, pieces_shown, position_of, press, set_width, verdicts }

fn turntable_place(tab: BrowserTab) -> Point {
  position_of(tab, css(".piece[data-kind=turntable]"))
}

test "a request lapses when its line is carried on, and Undo brings it back" with test_tabs {
  set_time_limit(120s)
  tab = open_bare_floor()
  for y in [700.0, 900.0] { draw(tab, curve([(300.0, y), (1200.0, y)])) }
  tab.press_in("Turntable at dead end 2", "enter")
  if each(false, true) { press(tab, "Keep this track") }
  draw(tab, curve([(1200.0, 700.0), (2000.0, 300.0)]))
  expect verdicts(tab) == ["Line 1 laid", "Line 2 laid"]
  expect pieces_shown(tab, "turntable") == 0 and tab.count(css(".left-out")) == 0

  press(tab, "Undo")
  expect turntable_place(tab).distance(Point { x: 1200.0, y: 700.0 }) < 50.0
}

test "a request waits without a word while its stroke is set aside" with test_tabs {
  set_time_limit(120s)
  tab = open_bare_floor()
  draw(tab, curve([(200.0, 800.0), (1300.0, 800.0)]))
  draw(tab, curve([(2300.0, 800.0), (1500.0, 800.0)]))
  tab.press_in("Turntable at dead end 4", "enter")
  set_width(tab, 140)
  expect verdicts(tab) == ["Line laid"] and tab.count(css(".dead-end")) == 2
  expect pieces_shown(tab, "turntable") == 0 and tab.count(css(".left-out")) == 0

  set_width(tab, 240)
  expect turntable_place(tab).distance(Point { x: 1500.0, y: 800.0 }) < 50.0
}
