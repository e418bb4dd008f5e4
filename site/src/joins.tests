// Strokes that begin or end on the track that's shown.
import test_tabs { BrowserTab, css }
import ./doodles { oval }
import ./helpers {
  draw, draw_by, headline, open_bare_floor, pieces_shown, places, press, set_count, settle, tally,
  verdicts,
}

fn expect_one_line(tab: BrowserTab) {
  expect headline(tab) == "It fits!" and verdicts(tab) == ["Line laid"]
  expect tab.count(css(".dead-end")) == 2 and pieces_shown(tab, "switch") == 0
}

test "a stroke from a dead end's + carries the line on, through a reload and a move"
    with test_tabs {
  set_time_limit(120s)
  tab = open_bare_floor()
  draw_by(tab, [(20, 80), (120, 80)])
  draw_by(tab, [(150, 80), (220, 80)])
  expect verdicts(tab) == ["Line 1 laid", "Line 2 laid"]
  press(tab, "Undo")

  draw_by(tab, each([(131, 80), (220, 80)], [(220, 80), (131, 80)]))
  expect_one_line(tab)
  tab.reload()
  settle()
  expect_one_line(tab)
  tab.click("Move")
  draw_by(tab, [(50, 50), (60, 20)])
  expect_one_line(tab)
}

test "a stroke from a kept turntable carries the line on, and only that is taken up"
    with test_tabs {
  set_time_limit(120s)
  tab = open_bare_floor()
  draw_by(tab, [(20, 80), (120, 80)])
  straights = places(tab)
  tab.press_in("Turntable at dead end 2", "enter")
  press(tab, "Keep this track")
  draw_by(tab, [(131, 80), (220, 80)])
  expect_one_line(tab)
  expect straights.size == 5 and places(tab, pieces: ".kept") == straights
  expect tally(tab).ends_with(" 1 to take up.") and pieces_shown(tab, "turntable") == 0
}

test "a stroke from wood that lies away from its own stroke gets a switch" with test_tabs {
  set_time_limit(120s)
  tab = open_bare_floor()
  draw_by(tab, [(20, 20), (200, 20), (20, 60)])
  draw_by(tab, [(178, 41), (178, 140)])
  expect verdicts(tab) == ["Line laid", "Branch laid"] and pieces_shown(tab, "switch") == 1
}

test "so does one from a kept loop's wood" with test_tabs {
  set_time_limit(3m)
  tab = open_bare_floor()
  for (kinds, count) in [
    ("long straights", 4), ("medium straights", 4), ("short straights", 2), ("mini straights", 0),
    ("large curves", 8), ("small curves", 0), ("switches", 1), ("bridges", 0), ("turntables", 0),
  ] {
    set_count(tab, kinds, count)
  }

  draw(tab, oval(1000.0, 800.0, 700.0, 300.0).flat_map(point => [point, point, point]))
  tab.click("Stop the train")
  press(tab, "Keep this track")
  set_count(tab, "long straights", 10)
  draw_by(tab, [(147, 80), (230, 80)])
  expect verdicts(tab) == ["Loop closed", "Branch laid"] and pieces_shown(tab, "switch") == 1
}
