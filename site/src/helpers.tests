// Steps and questions that the page tests share.
import test_tabs { BrowserTab, css, open_tab, wait }
import ./doodles
import ./geometry { Point, Pose, turn_between }

// Opens the page, and clears away the example.
pub fn open_bare_floor() -> BrowserTab {
  tab = open_tab("/")
  tab.click("Clear")
  tab.reload()
  tab
}

pub fn point_to(tab: BrowserTab, point: Point) { tab.point_at(css(".floor"), point.x, point.y) }

// Presses the button and goes to each point of a path, without letting go.
pub fn start_drawing(tab: BrowserTab, path: [Point]) {
  point_to(tab, path[0])
  tab.pointer_down()
  for point in path { point_to(tab, point) }
}

pub fn draw_every_point(tab: BrowserTab, path: [Point]) {
  start_drawing(tab, path)
  tab.pointer_up()
  settle()
}

// Each move of the pointer is a call to the browser, and a smooth path has more points than it
// needs. This keeps every third one, and the last.
pub fn thinned(path: [Point]) -> List<Point> {
  List.filled_by(path.size, i => i).filter(i => i % 3 == 0 or i == path.size - 1).map(i => path[i])
}

// It's for a path that's straight or smooth, since thinning may drop a corner.
pub fn draw(tab: BrowserTab, path: [Point]) { draw_every_point(tab, thinned(path)) }

// Draws straight from each of these corners to the next. They're in centimeters.
pub fn draw_by(tab: BrowserTab, corners: [(Int, Int)]) {
  draw_every_point(tab, corners.map(((x, y)) => Point { x: F64(x * 10), y: F64(y * 10) }))
}

// Waits for the search.
pub fn settle() { wait(200ms) }

pub fn pieces_shown(tab: BrowserTab, kind: Str) -> Int {
  tab.count(css(".piece[data-kind={kind}]"))
}

// The kind and the place of each of these pieces.
pub fn places(tab: BrowserTab, pieces: Str = ".piece") -> List<Text> {
  List.filled_by(tab.count(css(pieces)), i => {
    piece = css(":nth-child({i + 1} of {pieces})")
    "{tab.attribute(piece, "data-kind") else ""} {tab.attribute(piece, "transform") else ""}"
  })
}

// A circle that eight large curves make exactly.
pub fn circle() -> List<Point> { doodles.oval(900.0, 900.0, 202.0, 202.0) }

// A line that five long straights make exactly.
pub fn straight_line() -> List<Point> { doodles.curve([(500.0, 1400.0), (1580.0, 1400.0)]) }

// It's 140 cm wide and 90 cm deep, and its top is at (1000, 350).
pub fn the_oval() -> List<Point> { doodles.oval(1000.0, 800.0, 700.0, 450.0) }

pub fn put_furniture(tab: BrowserTab, from: (F64, F64), to: (F64, F64)) {
  tab.click("Furniture")
  draw(tab, doodles.curve([from, to]))
  tab.click("Draw")
}

pub fn set_count(tab: BrowserTab, kinds: Str, count: Int) {
  tab.type("Number of {kinds}", "{count}")
  tab.press("enter")
  settle()
}

pub fn set_width(tab: BrowserTab, centimeters: Int) {
  tab.type("Width (cm)", "{centimeters}")
  tab.press("enter")
  settle()
}

pub fn press(tab: BrowserTab, button: Str) {
  tab.click(button)
  settle()
}

// The pen starts 50 cm from the left and the top wall. A key moves it 2.5 cm, or 25 cm with Shift.
pub fn press_keys(tab: BrowserTab, keys: Str) {
  for key in keys.split(' ') { tab.press(key) }
  settle()
}

pub fn rub_out(tab: BrowserTab, x: F64, y: F64) {
  tab.click("Rub out")
  draw(tab, [Point { x, y }])
  tab.click("Draw")
}

pub fn advice(tab: BrowserTab) -> Text { tab.texts(css("#advice")).join(" ") }

pub fn tally(tab: BrowserTab) -> Text { tab.texts(css("#tally")).join("") }

pub fn headline(tab: BrowserTab) -> Text { tab.texts(css(".verdict h2")).join("") }

pub fn verdicts(tab: BrowserTab) -> List<Text> { tab.texts(css(".verdict .badge")) }

// Where something is on the floor. Its transform begins "translate(X Y)".
pub fn position_of(tab: BrowserTab, target: Str) -> Point {
  transform = tab.attribute(target, "transform") else panic("it has no transform")
  (x, y) = (transform.cut(')').0.strip_prefix("translate(") else "").cut(' ')
  Point { x: x.to_float() else F64.nan(), y: y?.to_float() else F64.nan() }
}

// Its transform is "translate(X Y) rotate(DEGREES)".
pub fn pose_of(tab: BrowserTab, target: Str) -> Pose {
  degrees = (tab.attribute(target, "transform") else "").cut_text("rotate(").1?.strip_suffix(")")
  Pose { at: position_of(tab, target), heading: degrees?.to_float() else F64.nan() }
}

// Expects that these are the eight large curves of `circle`, each drawn from where the last ends.
pub fn expect_circle(tab: BrowserTab, targets: [Text]) {
  poses = targets.map(target => pose_of(tab, target))
  expect poses.size == 8
  for i, pose in poses {
    // A large curve's far end is 154.6 mm off, at 22.5° to the way that it sets out.
    next = poses[(i + 1) % 8]
    expect pose.turned(22.5).ahead(154.6).at.distance(next.at) < 0.5
    expect turn_between(pose.heading, next.heading).is_near(45.0, 0.1)
    expect pose.at.distance(Point { x: 900.0, y: 900.0 }).is_near(202.0, 20.0)
  }
}

// The spots that some words give by their distances from the left and the top wall.
pub fn spots_in(words: Str) -> List<Point> {
  (xs, ys) = (figures_before(" cm from the left", words), figures_before(" cm from the top", words))
  List.filled_by(xs.size, i => Point { x: xs[i], y: ys[i] } * 10.0)
}

fn figures_before(phrase: Str, words: Str) -> List<F64> {
  parts = words.split_text(phrase).list()
  parts[..parts.size - 1].filter_map(part => part.cut_last(' ').1?.to_float())
}

// Expects that someone who has only these words and a tape would start a piece in this pose.
pub fn expect_to_fix(words: Str, start: Pose) {
  spots = spots_in(words)
  expect spots.size == 2 and not words.contains("°")
  expect spots[0].distance(start.at) <= 10.0
  expect turn_between(spots[0].heading_to(spots[1]), start.heading).abs() <= 2.0
}
