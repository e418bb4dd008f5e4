import test_tabs { BrowserTab, css, open_blank_tab, open_tab, wait }
import ./geometry { Point }
import ./helpers { open_bare_floor, position_of, circle, draw, set_count, settle, straight_line }

with test_tabs

fn engine_at(tab: BrowserTab) -> Point { position_of(tab, css(".engine")) }

test "the engine runs on the track until it has tested every piece" {
  tab = open_bare_floor()
  expect tab.count(css(".engine")) == 0 and not tab.is_visible("Stop the train")
  draw(tab, circle())
  expect tab.texts(css("#tested")) == ["Test run: 0 of 8 pieces"]

  // It covers 400 mm a second, and a curve is 159 mm long.
  wait(1200ms)
  expect tab.texts(css("#tested")) == ["Test run: 3 of 8 pieces"]
  expect engine_at(tab).distance(Point { x: 900.0, y: 900.0 }).is_near(202.0, 20.0)
  wait(2s)
  expect tab.texts(css("#tested")) == ["Test run: 8 of 8 pieces"]
}

test "a train that's stopped stays put, and goes on from there" {
  tab = open_bare_floor()
  draw(tab, straight_line())
  tab.click("Stop the train")
  stopped = engine_at(tab)
  wait(1s)
  expect engine_at(tab) == stopped
  tab.click("Run the train")
  wait(1s)
  expect (engine_at(tab).x - stopped.x).is_near(400.0, 25.0)
}

test "separate railways get an engine each, and a new fit starts a new test run" {
  tab = open_bare_floor()
  draw(tab, circle())
  draw(tab, straight_line())
  expect tab.count(css(".engine")) == 2
  wait(2s)
  for kinds in ["large curves", "small curves"] { set_count(tab, kinds, 0) }
  expect tab.texts(css("#tested")) == ["Test run: 0 of {tab.count(css(".piece"))} pieces"]
}

test "the train waits to be started, for someone who has asked for less motion" {
  tab = open_blank_tab()
  tab.set_reduced_motion(true)
  tab.visit("/")
  draw(tab, circle())
  expect tab.is_visible("Run the train")
}

test "an engine that's on the floor is drawn under the bridge" {
  tab = open_tab("/")
  settle()
  expect tab.count(css(".engine ~ .wood")) == 1 and tab.count(css(".wood ~ .engine")) == 0
}
