// Sliding the drawing across the floor, as a parent does it on the page.
import json
import test_tabs { BrowserTab, css, open_blank_tab, open_tab }
import ./doodles { curve }
import ./drawing { Drawing }
import ./family { Family }
import ./geometry { Point }
import ./helpers {
  draw, draw_every_point, headline, open_bare_floor, pieces_shown, places, point_to, pose_of,
  position_of, press, press_keys, put_furniture, settle, spots_in, start_drawing, the_oval,
  verdicts,
}
import ./ruler { Wood }

with test_tabs

// Places in this file are in centimeters.
fn at(x: Int, y: Int) -> Point { Point { x: F64(x * 10), y: F64(y * 10) } }

fn saved(tab: BrowserTab) -> Drawing {
  json.decode<Drawing>(tab.stored(:local, "drawing") else panic("nothing is saved"))
}

// Expects that the strokes reach from one corner to the other, to within the pointer's 2 mm.
fn expect_between(tab: BrowserTab, top_left: Point, bottom_right: Point) {
  points = saved(tab).strokes.flat_map(stroke => stroke.map(spot => spot.point()))
  (xs, ys) = (points.map(it => it.x).sorted(), points.map(it => it.y).sorted())
  expect top_left.distance(Point { x: xs[0], y: ys[0] }) <= 2.0
  expect bottom_right.distance(Point { x: xs[xs.size - 1], y: ys[ys.size - 1] }) <= 2.0
}

fn expect_oval_about(tab: BrowserTab, x: Int, y: Int) {
  expect_between(tab, at(x - 70, y - 45), at(x + 70, y + 45))
}

// Each point of the oval is drawn, so that it has its full size. The engine is stopped, since its
// frames make a test slow.
fn open_oval() -> BrowserTab {
  tab = open_bare_floor()
  draw_every_point(tab, the_oval())
  tab.click("Stop the train")
  tab
}

fn move(tab: BrowserTab, from: Point, to: Point) {
  tab.press("m")
  draw(tab, [from, to])
}

test "a move is one step to undo, outlasts a reload, and shows in the guide" {
  set_time_limit(120s)
  tab = open_oval()
  (first_track, first_drawing) = (places(tab), saved(tab))
  move(tab, at(100, 80), at(140, 95))
  expect tab.is_visible("Drag anywhere to slide the drawing.")
  expect_oval_about(tab, 140, 95)
  expect headline(tab) == "It fits!" and verdicts(tab) == ["Loop closed"]

  press(tab, "Undo")
  expect places(tab) == first_track and saved(tab) == first_drawing
  press(tab, "Redo")
  tab.reload()
  settle()
  expect_oval_about(tab, 140, 95)

  // The first piece starts on the oval in its new place.
  start = position_of(tab, css(":nth-child(1 of .piece)"))
  expect ((start.x - 1400.0) / 700.0).hypot((start.y - 950.0) / 450.0).is_near(1.0, 0.1)
  tab.click("Laying guide")
  expect spots_in(tab.texts(css(".steps p"))[0])[0].distance(start) <= 10.0
}

test "a loop that's closed on open floor is still closed after a move, and after a reload" {
  set_time_limit(3m)
  tab = open_bare_floor()
  tab.focus("Pen")
  press_keys(tab, "space shift+right shift+down space")
  press_keys(tab, "shift+right shift+right shift+right shift+down shift+down space")
  press_keys(tab, "shift+left shift+left shift+left shift+left shift+up shift+up shift+up enter")
  expect verdicts(tab) == ["Loop closed"]

  way = each("shift+right", "right right right right", "shift+right shift+right")
  press_keys(tab, "m space {way} enter")
  expect saved(tab).strokes[0][0].x > 500
  expect headline(tab) == "It fits!" and verdicts(tab) == ["Loop closed"]
  tab.reload()
  settle()
  expect headline(tab) == "It fits!" and verdicts(tab) == ["Loop closed"]
}

test "a turntable goes along, and the furniture stays" {
  set_time_limit(120s)
  tab = open_bare_floor()
  draw(tab, [at(30, 80), at(120, 80)])
  tab.press_in("Turntable at dead end 2", "enter")
  put_furniture(tab, (2000.0, 0.0), (2400.0, 400.0))
  before = saved(tab)
  move(tab, at(20, 20), at(70, 50))
  expect_between(tab, at(80, 110), at(170, 110))
  expect saved(tab).room == before.room and verdicts(tab) == ["Line laid"]
  expect position_of(tab, css(".piece[data-kind=turntable]")).distance(at(170, 110)) < 50.0

  press(tab, "Undo")
  expect saved(tab) == before
}

test "the oval stops at a wall, and keeps its size" {
  set_time_limit(120s)
  tab = open_oval()
  move(tab, at(100, 80), at(230, 90))
  expect_oval_about(tab, 170, 90)
  expect verdicts(tab) == ["Loop closed"]
}

test "furniture doesn't stop a move, and the track keeps off it" {
  set_time_limit(3m)
  tab = open_oval()
  put_furniture(tab, (0.0, 500.0), (700.0, 1100.0))
  open_loop = places(tab)
  expect verdicts(tab)[0].starts_with("Loop open by")
  move(tab, at(100, 80), at(160, 80))
  expect verdicts(tab) == ["Loop closed"]
  move(tab, at(160, 80), at(100, 80))
  expect verdicts(tab)[0].starts_with("Loop open by") and places(tab) == open_loop

  made = saved(tab)
  laid = Family { made }.built().layout.pieces
  expect laid.size == open_loop.size and laid.all(piece => Wood(piece).trespass(made.room) <= 0.0)
}

test "a stroke that's set aside can come back in, but go no further out" {
  set_time_limit(120s)
  tab = open_bare_floor()
  draw(tab, [at(150, 80), at(230, 80)])
  tab.type("Width (cm)", "140")
  tab.press("enter")
  tab.click("Move")
  aside = saved(tab)
  draw(tab, [at(10, 80), at(60, 80)])
  expect saved(tab) == aside and verdicts(tab).is_empty()
  press(tab, "Undo")
  expect tab.value("Width (cm)") == "240"

  press(tab, "Redo")
  start_drawing(tab, [at(130, 80), at(10, 80)])
  expect tab.count(css(".held .stroke")) == 1
  tab.pointer_up()
  settle()
  expect_between(tab, at(30, 80), at(110, 80))
  expect verdicts(tab) == ["Line laid"]
}

test "the strokes follow the pointer, the track waits, and Escape drops the move" {
  set_time_limit(120s)
  tab = open_bare_floor()
  draw(tab, [at(30, 80), at(120, 80)])
  (track, before) = (places(tab), saved(tab))
  tab.click("Move")
  start_drawing(tab, [at(20, 20), at(70, 50)])
  expect position_of(tab, css(".held")) == at(50, 30) and tab.count(css(".stroke")) == 1
  point_to(tab, Point { x: 704.0, y: 500.0 })
  expect position_of(tab, css(".held")) == Point { x: 504.0, y: 300.0 }
  point_to(tab, at(250, 10))
  settle()
  expect position_of(tab, css(".held")) == at(120, -10) and places(tab) == track

  tab.press("escape")
  expect tab.count(css(".held")) == 0 and tab.count(css(".stroke")) == 1
  tab.pointer_up()
  expect saved(tab) == before
}

test "a press, a tiny move or a move of nothing is no step, even at a dead end" {
  tab = open_bare_floor()
  move(tab, at(20, 20), at(70, 50))
  expect tab.is_disabled("Undo")

  tab.click("Draw")
  draw(tab, [at(30, 80), at(120, 80)])
  tab.reload()
  settle()
  dead_end = position_of(tab, "Turntable at dead end 2")
  for to in [dead_end, dead_end + Point { x: 6.0, y: 6.0 }] { move(tab, dead_end, to) }
  expect tab.is_disabled("Undo")
  move(tab, at(20, 20), at(21, 20))
  expect_between(tab, at(31, 80), at(121, 80))
}

test "moving the example that greets a newcomer makes it their own" {
  set_time_limit(120s)
  tab = open_tab("/")
  settle()
  tab.click("Stop the train")
  tab.click("Move")
  start_drawing(tab, [at(100, 80), at(104, 83)])
  expect tab.count(css(".fading")) == 0
  tab.pointer_up()
  tab.click("Draw")
  expect not tab.is_visible("Draw anywhere to replace this example.")
  draw(tab, [at(170, 98), at(200, 98)])
  expect tab.count(css(".stroke")) == 3 and tab.count(css(".furniture")) == 2

  for _ in 0..2 { tab.click("Undo") }
  expect tab.is_visible("Draw anywhere to replace this example.")
}

test "Space takes hold, the arrows slide, and Enter lets go or Escape drops it" {
  set_time_limit(120s)
  tab = open_oval()
  tab.click("Move")
  tab.focus("Pen")
  expect tab.is_visible("Space takes hold, arrows slide, Enter lets go.")
  press_keys(tab, "space shift+right enter")
  expect_oval_about(tab, 125, 80)

  press_keys(tab, "space shift+right")
  expect position_of(tab, css(".held")) == at(25, 0)
  press_keys(tab, "escape right enter")
  draw(tab, [at(125, 80)])
  expect_oval_about(tab, 125, 80)
  press(tab, "Undo")
  expect_oval_about(tab, 100, 80)
}

test "the arrows slide the drawing when the pen is at a wall, and back from a wall at once" {
  tab = open_bare_floor()
  draw(tab, [at(140, 80), at(230, 80)])
  tab.click("Move")
  tab.focus("Pen")
  press_keys(tab, "space shift+left shift+left shift+left space shift+left enter")
  expect position_of(tab, "Pen") == at(0, 50)
  expect_between(tab, at(40, 80), at(130, 80))

  press_keys(tab, "space shift+left shift+left shift+left shift+right shift+down enter")
  expect_between(tab, at(25, 105), at(115, 105))
}

test "on a phone, all four tools are in sight, and a finger slides the drawing but not the page" {
  set_time_limit(120s)
  tab = open_blank_tab()
  tab.add_touch_screen()
  tab.resize(360, 640)
  tab.visit("/")
  tab.tap("Clear")
  draw(tab, [at(30, 120), at(120, 120)])
  for tool in ["Draw", "Furniture", "Rub out", "Move"] {
    tab.tap(tool)
    button = tab.bounding_box(tool)
    expect tab.attribute(tool, "aria-pressed") == "true"
    expect button.x >= 0.0 and button.x + button.width <= 360.0
  }

  expect not tab.overflows_horizontally(css("html, .tools, .tools button"))

  floor = css(".floor")
  before = tab.bounding_box(floor)
  tab.finger_down(floor, 1500.0, 1400.0)
  tab.finger_move(floor, 1600.0, 600.0)
  tab.finger_up()
  expect_between(tab, at(40, 40), at(130, 40))
  expect tab.bounding_box(floor) == before
}

test "the floor stays put, whichever tool's hint is showing" {
  tab = open_bare_floor()
  tab.resize(1280, 800)
  before = tab.bounding_box(css(".floor"))
  for tool in ["Draw", "Furniture", "Rub out", "Move"] {
    tab.click(tool)
    expect tab.bounding_box(css(".floor")) == before
    tab.focus("Pen")
    expect tab.bounding_box(css(".floor")) == before
  }
}
