// Strokes that go over what's been drawn already.
import test_tabs { css }
import ./helpers {
  draw_by, headline, open_bare_floor, pieces_shown, places, press, tally, verdicts,
}

test "going round the outside of a loop and its link changes nothing" with test_tabs {
  set_time_limit(3m)
  tab = open_bare_floor()
  draw_by(tab, [(30, 30), (120, 30), (120, 130), (30, 130), (30, 30)])
  tab.click("Stop the train")
  draw_by(tab, [(120, 30), (200, 30), (200, 130), (120, 130)])
  expect headline(tab) == "It fits!" and pieces_shown(tab, "switch") == 2
  if each(false, true) { press(tab, "Keep this track") }
  before = (places(tab), verdicts(tab), tally(tab))

  draw_by(tab, [(30, 30), (200, 30), (200, 130), (30, 130), (30, 30)])
  expect headline(tab) == "It fits!" and (places(tab), verdicts(tab), tally(tab)) == before
}

test "a stroke that shares a stretch gets a switch at each end of it, but one that crosses has a bridge"
    with test_tabs {
  set_time_limit(120s)
  tab = open_bare_floor()
  draw_by(tab, [(20, 80), (220, 80)])
  draw_by(tab, [(30, 20), (80, 80), (160, 80), (210, 140)])
  expect verdicts(tab) == ["Line laid", "Branch 1 laid", "Branch 2 laid"]
  expect pieces_shown(tab, "switch") == 2

  press(tab, "Undo")
  expect tab.count(css(".stroke")) == 1
  draw_by(tab, [(120, 10), (120, 150)])
  expect verdicts(tab) == ["Line 1 laid", "Line 2 laid"]
  expect pieces_shown(tab, "switch") == 0 and pieces_shown(tab, "bridge") == 1
}
