import test_tabs { css, open_tab }
import ./examples { Example }
import ./hand { Tool }
import ./helpers { open_bare_floor, circle, draw, pieces_shown, settle, straight_line }

with test_tabs

test "the box says how many of each kind are on the floor" {
  tab = open_bare_floor()
  draw(tab, circle())
  draw(tab, straight_line())
  expect tab.texts(css(".used")) == [5, 0, 0, 0, 8, 0, 0, 0, 0].map(count => "{count} used")
  expect tab.texts(css("#box-total")) == ["13 of 64 in use"]
}

test "a piece that's taken out of the box leaves the floor at once, before any new search" {
  tab = open_bare_floor()
  draw(tab, straight_line())
  tab.type("Number of long straights", "5")
  tab.press("enter")
  settle()
  expect pieces_shown(tab, "long_straight") == 5

  tab.click("Fewer long straights")
  expect pieces_shown(tab, "long_straight") == 4
  settle()
  expect pieces_shown(tab, "long_straight") <= 4 and tab.count(css(".piece")) > 5
}

test "a count that makes no sense is refused, and the box is remembered" {
  tab = open_bare_floor()
  tab.click("More switches")
  tab.click("Well worn")
  for wrong in ["-1", "201", "2.5", "lots", ""] {
    tab.type("Number of switches", wrong)
    tab.press("enter")
    expect tab.texts(css("#box-total")) == ["0 of 65 in use"]
  }

  tab.reload()
  expect tab.value("Number of switches") == "5"
  expect tab.is_visible("Each joint bends 5° and opens 3 mm.")
}

test "a count can't go below zero" {
  tab = open_bare_floor()
  tab.click("Fewer bridges")
  expect tab.value("Number of bridges") == "0" and tab.is_disabled("Fewer bridges")
}

test "the floor takes the size that's entered, within its limits" {
  tab = open_bare_floor()
  tab.type("Width (cm)", "400")
  tab.type("Depth (cm)", "20")
  tab.press("enter")
  expect tab.attribute(css(".floor"), "viewBox") == "0 0 4000 1600"
}

test "the floor that was measured is still that size after a look at an example" {
  tab = open_bare_floor()
  tab.type("Width (cm)", "180")
  tab.press("enter")
  tab.click("Examples")
  tab.click("Figure of eight")
  tab.click("Clear")
  expect tab.value("Width (cm)") == "180"
}

test "no tool, example or button above the floor changes its size" {
  set_time_limit(120s)
  tab = open_tab("/")
  tab.click("Stop the train")
  tab.type("Width (cm)", "300")
  tab.type("Depth (cm)", "150")
  tab.press("enter")
  always(
    () => tab.attribute(css(".floor"), "viewBox") == "0 0 3000 1500",
    () => {
      for tool in Tool.all {
        tab.click(tool.label)
        draw(tab, circle()[..30])
      }

      for example in Example.all {
        tab.click("Examples")
        tab.click(example.label)
      }

      for label in ["Clear", "Undo", "Redo"] { tab.click(label) }
    },
  )
}
