// Keeping track and building on to it, as a parent does it on the page.
import test_tabs { BrowserTab, css, open_tab }
import ./helpers {
  circle, draw, headline, open_bare_floor, press, rub_out, set_count, settle, straight_line, tally,
  verdicts,
}

with test_tabs

test "track that fits can be kept and released, and both can be undone" {
  set_time_limit(120s)
  tab = open_bare_floor()
  expect not tab.is_visible("Keep this track")
  draw(tab, circle())
  expect tally(tab) == "" and not tab.is_visible("Release") and tab.count(css(".kept")) == 0
  press(tab, "Keep this track")
  expect tally(tab) == "8 kept, 0 new, 0 to take up."

  draw(tab, straight_line())
  expect tally(tab) == "8 kept, 5 new, 0 to take up." and tab.count(css(".piece.kept")) == 8
  press(tab, "Keep this track")
  expect tally(tab) == "13 kept, 0 new, 0 to take up."

  press(tab, "Release")
  expect tally(tab) == "" and tab.count(css(".kept")) == 0
  press(tab, "Undo")
  expect tally(tab) == "13 kept, 0 new, 0 to take up."
  press(tab, "Undo")
  tab.reload()
  settle()
  expect tally(tab) == "8 kept, 5 new, 0 to take up."
}

test "Clear and the examples forget what was kept, but rubbing out every stroke doesn't" {
  set_time_limit(120s)
  tab = open_bare_floor()
  draw(tab, straight_line())
  press(tab, "Keep this track")
  tab.click("Examples")
  press(tab, "Figure of eight")
  expect tally(tab) == ""

  press(tab, "Undo")
  rub_out(tab, 1000.0, 1400.0)
  expect tally(tab) == "0 kept, 0 new, 5 to take up."
  press(tab, "Clear")
  expect tally(tab) == "" and not tab.is_visible("Release")
}

test "a drawing that was saved before track could be kept opens with nothing kept" {
  tab = open_tab("/")
  tab.store(
    :local,
    "drawing",
    `{"room":{"width_cm":240,"depth_cm":160,"furniture":[]},"strokes":[[{"x":500,"y":1400},{"x":1580,"y":1400}]],"turntables":[],"is_welcome":false}`,
  )
  tab.reload()
  settle()
  expect verdicts(tab) == ["Line laid"] and tally(tab) == "" and tab.count(css(".piece")) == 5
}
