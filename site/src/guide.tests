import test_tabs { BrowserTab, css, open_tab }
import ./doodles { curve }
import ./geometry { Point, Pose }
import ./helpers {
  circle, draw, expect_circle, expect_to_fix, open_bare_floor, pose_of, set_count, settle,
  straight_line,
}

with test_tabs

// Five long straights and a turntable, and then two long straights by themselves.
fn open_guide() -> BrowserTab {
  tab = open_bare_floor()
  draw(tab, straight_line())
  draw(tab, [Point { x: 1665.0, y: 1400.0 }])
  draw(tab, curve([(300.0, 900.0), (300.0, 468.0)]))
  tab.click("Laying guide")
  tab
}

test "the picture, the parts and the steps all describe what's on the floor" {
  tab = open_guide()
  expect tab.texts(css(".tag")) == ["1", "2", "3", "4", "5", "6", "7", "8"]
  expect tab.attribute(css(".tag", text: "2"), "transform") == "translate(824.0 1400.0)"
  expect tab.texts(css(".parts li")) == ["7 long straights", "1 turntable"]
  expect tab.texts(css(".steps li"))
    == ["1–5 5 long straights", "6–7 2 long straights", "8 1 turntable, on the end of piece 5"]
  expect tab.texts(css(".steps p")) == [
    "Start 50 cm from the left wall and 140 cm from the top one, heading straight for the spot 239 cm from the left wall and 140 cm from the top one.",
    "Start 30 cm from the left wall and 90 cm from the top one, heading straight for the spot 30 cm from the left wall and 1 cm from the top one.",
  ]
}

test "the picture has each piece where it lies, and the right way round" {
  tab = open_bare_floor()
  draw(tab, circle())
  on_floor =
    List.filled_by(8, i => tab.attribute(css(":nth-child({i + 1} of .piece)"), "transform"))
  tab.click("Laying guide")
  targets = List.filled_by(8, i => Text(css(":nth-child({i + 1} of .down) > g")))
  expect_circle(tab, targets)
  expect targets.map(target => tab.attribute(target, "transform")) == on_floor
}

test "the words say just where a slanting line starts and heads, and the picture marks that" {
  tab = open_bare_floor()
  (from, to) = (Point { x: 200.0, y: 300.0 }, Point { x: 2200.0, y: 1100.0 })
  draw(tab, [from, to])
  tab.click("Laying guide")
  expect_to_fix(tab.texts(css(".steps p"))[0], Pose { at: from, heading: from.heading_to(to) })
  expect pose_of(tab, css(".start .arrow")) == pose_of(tab, css(":nth-child(1 of .down) > g"))
  tab.set_printing(true)
  expect tab.is_visible(css(".start .arrow")) and not tab.is_visible("Print")
}

test "stepping through picks out each step's pieces, and fades those to come" {
  tab = open_guide()
  expect tab.is_disabled("Back") and tab.count(css(".tag.later")) == 0
  tab.click("Step through")
  tab.click("Next")
  expect tab.texts(css(".tag.now")) == ["6", "7"] and tab.texts(css(".tag.later")) == ["8"]
  expect tab.texts(css("#current-step")) == ["Pieces 6–7: 2 long straights"]
  tab.click("Back")
  expect tab.count(css(".tag.now")) == 5

  tab.click("8 1 turntable, on the end of piece 5")
  tab.click("Finish")
  expect tab.count(css(".tag.down")) == 8
}

test "a new fit starts the steps over, and keys don't change a drawing that's out of sight" {
  tab = open_guide()
  tab.click("Step through")
  tab.press("ctrl+z")
  settle()
  expect tab.count(css(".tag")) == 8

  tab.click("Design")
  set_count(tab, "turntables", 0)
  tab.click("Laying guide")
  expect tab.count(css(".tag.down")) == 7
}

test "with no track, the guide says what to do" {
  tab = open_bare_floor()
  tab.click("Laying guide")
  expect tab.is_visible("There's nothing to lay yet. Draw a railway first.")
}

test "both screens fit a phone" {
  tab = open_tab("/")
  tab.resize(360, 740)
  settle()
  expect not tab.overflows_horizontally(css("html"))
  tab.click("Laying guide")
  expect not tab.overflows_horizontally(css("html"))
}
