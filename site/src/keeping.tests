// Keeping track and building on to it, as a parent does it on the page.
import test_tabs { BrowserTab, css, open_tab }
import ./doodles { curve, oval }
import ./helpers {
  advice, circle, draw, draw_by, headline, open_bare_floor, pieces_shown, places, press,
  put_furniture, rub_out, set_count, settle, straight_line, tally, the_oval, verdicts,
}

with test_tabs

test "track that fits can be kept and released, and both can be undone" {
  set_time_limit(120s)
  tab = open_bare_floor()
  expect not tab.is_visible("Keep this track")
  draw(tab, circle())
  expect tally(tab) == "" and not tab.is_visible("Release") and tab.count(css(".kept")) == 0
  press(tab, "Keep this track")
  expect tally(tab) == "8 kept, 0 new, 0 to take up."

  draw(tab, straight_line())
  expect tally(tab) == "8 kept, 5 new, 0 to take up." and tab.count(css(".piece.kept")) == 8
  press(tab, "Keep this track")
  expect tally(tab) == "13 kept, 0 new, 0 to take up."

  press(tab, "Release")
  expect tally(tab) == "" and tab.count(css(".kept")) == 0
  press(tab, "Undo")
  expect tally(tab) == "13 kept, 0 new, 0 to take up."
  press(tab, "Undo")
  tab.reload()
  settle()
  expect tally(tab) == "8 kept, 5 new, 0 to take up."
}

test "Clear and the examples forget what was kept, but rubbing out every stroke doesn't" {
  set_time_limit(120s)
  tab = open_bare_floor()
  draw(tab, straight_line())
  press(tab, "Keep this track")
  tab.click("Examples")
  press(tab, "Figure of eight")
  expect tally(tab) == ""

  press(tab, "Undo")
  rub_out(tab, 1000.0, 1400.0)
  expect tally(tab) == "0 kept, 0 new, 5 to take up."
  press(tab, "Clear")
  expect tally(tab) == "" and not tab.is_visible("Release")
}

test "a drawing that was saved before track could be kept opens with nothing kept" {
  tab = open_tab("/")
  tab.store(
    :local,
    "drawing",
    `{"room":{"width_cm":240,"depth_cm":160,"furniture":[]},"strokes":[[{"x":500,"y":1400},{"x":1580,"y":1400}]],"turntables":[],"is_welcome":false}`,
  )
  tab.reload()
  settle()
  expect verdicts(tab) == ["Line laid"] and tally(tab) == "" and tab.count(css(".piece")) == 5
}

fn notes(tab: BrowserTab) -> List<Text> { tab.texts(css(".gives-way")) }

// The engine is stopped, since its frames make a test slow.
fn open_kept_oval() -> BrowserTab {
  tab = open_bare_floor()
  draw(tab, the_oval())
  tab.click("Stop the train")
  press(tab, "Keep this track")
  tab
}

const small_circle = oval(2100.0, 800.0, 200.0, 200.0)

test "a kept line gives way to the box or to furniture, and comes back just as it was" {
  set_time_limit(3m)
  tab = open_kept_oval()
  first = places(tab)
  set_count(tab, "long straights", 20)
  draw(tab, small_circle)
  press(tab, "Keep this track")
  both = places(tab)
  expect pieces_shown(tab, "large_curve") == 16 and both[..first.size] == first

  set_count(tab, "large curves", 15)
  expect notes(tab) == ["Loop 2 gives way, because the box is short of large curves."]
  expect places(tab, pieces: ".kept")[..first.size] == first
  expect pieces_shown(tab, "large_curve") <= 15
  set_count(tab, "large curves", 20)
  expect places(tab) == both and notes(tab).is_empty()

  put_furniture(tab, (800.0, 0.0), (1200.0, 800.0))
  expect notes(tab) == ["Loop 1 gives way, because furniture is on it."]
  expect places(tab).reversed()[..8] == both[first.size..].reversed()
  expect verdicts(tab)[0].starts_with("Loop 1 open by")
  rub_out(tab, 1000.0, 700.0)
  expect places(tab) == both and tally(tab) == "{both.size} kept, 0 new, 0 to take up."
}

test "a line gives way while the play is too tight for its joints" {
  set_time_limit(120s)
  tab = open_bare_floor()
  tab.click("Examples")
  press(tab, "Station with a passing loop")
  tab.click("Stop the train")
  press(tab, "Keep this track")
  kept = places(tab)
  press(tab, "Snug")
  expect notes(tab) == ["Link gives way, because the play is too tight for its joints."]
  press(tab, "Well worn")
  expect notes(tab).is_empty() and places(tab) == kept
}

test "a line that a smaller floor leaves out of sight goes by the name that it was kept with" {
  set_time_limit(120s)
  tab = open_kept_oval()
  draw(tab, small_circle)
  press(tab, "Keep this track")
  tab.type("Width (cm)", "180")
  tab.press("enter")
  settle()
  expect notes(tab) == ["What was kept as Loop 2 gives way, because a wall is on it."]
  expect verdicts(tab) == ["Loop closed"] and tally(tab).ends_with(" 0 new, 8 to take up.")
}

test "a kept line is carried on past its turntable, and is crossed by a bridge" {
  set_time_limit(120s)
  tab = open_bare_floor()
  draw(tab, curve([(300.0, 800.0), (1200.0, 800.0)]))
  tab.click("Stop the train")
  straights = places(tab)
  tab.press_in("Turntable at dead end 2", "enter")
  press(tab, "Keep this track")
  expect tally(tab) == "{straights.size + 1} kept, 0 new, 0 to take up."

  draw(tab, curve([(1200.0, 800.0), (2000.0, 800.0)]))
  expect verdicts(tab) == ["Line laid"] and places(tab, pieces: ".kept") == straights
  expect tally(tab).ends_with(" 1 to take up.") and pieces_shown(tab, "turntable") == 0

  draw(tab, curve([(750.0, 150.0), (750.0, 1450.0)]))
  expect verdicts(tab) == ["Line 1 laid", "Line 2 laid"] and pieces_shown(tab, "bridge") == 1
  expect places(tab, pieces: ".kept") == straights
}

test "the example that greets a newcomer is built on, once it's kept" {
  tab = open_tab("/")
  settle()
  press(tab, "Keep this track")
  kept = places(tab)
  draw(tab, curve([(1650.0, 950.0), (2000.0, 950.0)]))
  expect places(tab, pieces: ".piece.kept") == kept and places(tab).size > kept.size
}

const siding = curve([(1000.0, 350.0), (1500.0, 150.0), (2200.0, 150.0)])

// The number in the bar that comes before these words.
fn counted(tab: BrowserTab, words: Str) -> Int {
  tally(tab).cut_text(" {words}").0.words().list().last()?.to_int() else panic("it isn't counted")
}

test "with no switch, a kept loop is left alone, and the extras add the branch to it" {
  set_time_limit(3m)
  tab = open_kept_oval()
  kept = places(tab)
  set_count(tab, "switches", 0)
  draw(tab, siding)
  expect headline(tab) == "No full fit found" and not tab.is_visible("Keep this track")
  expect verdicts(tab) == ["Loop closed", "Branch has no switch"]
  expect places(tab, pieces: ".kept") == kept and counted(tab, "to take up") == 0
  expect advice(tab) == "It would fit if you added 1 switch. Releasing the kept track may help."

  press(tab, "Add to my box")
  expect headline(tab) == "It fits!" and 1 <= counted(tab, "to take up") <= 4
}

test "a new loop gets only what kept track leaves, until that's released" {
  set_time_limit(3m)
  tab = open_bare_floor()
  for size in ["long", "medium", "short", "mini"] { set_count(tab, "{size} straights", 0) }
  for kinds in ["small curves", "switches", "bridges", "turntables"] { set_count(tab, kinds, 0) }
  set_count(tab, "large curves", 8)
  draw(tab, oval(600.0, 800.0, 200.0, -200.0, degrees: 180))
  tab.click("Stop the train")
  press(tab, "Keep this track")
  kept = places(tab)
  draw(tab, oval(1600.0, 800.0, 200.0, 200.0))
  expect verdicts(tab)[0].starts_with("Loop open by") and verdicts(tab)[1] == "Line laid"
  expect tally(tab) == "4 kept, 4 new, 0 to take up." and places(tab, pieces: ".kept") == kept
  expect advice(tab).ends_with(" Releasing the kept track may help.")

  press(tab, "Release")
  expect verdicts(tab) == ["Loop closed", "Line not started"]
  expect not advice(tab).contains("Releasing")
  press(tab, "Undo")
  expect places(tab, pieces: ".kept") == kept
}

fn chapters(tab: BrowserTab) -> List<Text> { tab.texts(css(".steps h2")) }

fn numbers_from(first: Int, count: Int) -> List<Text> { List.filled_by(count, i => "{first + i}") }

test "the guide has just the new circle, and the whole railway is one press away" {
  set_time_limit(3m)
  tab = open_kept_oval()
  kept = places(tab)
  tab.reload()
  settle()
  tab.click("Stop the train")
  set_count(tab, "long straights", 20)
  draw(tab, small_circle)
  expect verdicts(tab) == ["Loop 1 closed", "Loop 2 closed"]
    and places(tab, pieces: ".kept") == kept

  tab.click("Laying guide")
  step = "{kept.size + 1}–{kept.size + 8} 8 large curves, bending right"
  expect chapters(tab) == ["Loop 2"] and tab.texts(css(".steps li")) == [step]
  expect tab.texts(css(".parts li")) == ["8 large curves"] and tab.count(css(".letter")) == 0
  expect tab.texts(css(".tag.kept")) == numbers_from(1, kept.size)

  tab.click("Whole railway")
  expect chapters(tab) == ["Loop 1", "Loop 2"] and tab.texts(css(".steps li")).last() == step
  expect tab.texts(css(".parts li")).has("16 large curves") and tab.count(css(".kept")) == 0

  tab.click("Design")
  tab.click("Laying guide")
  expect chapters(tab) == ["Loop 2"]

  // With no changes, there's only the whole railway.
  tab.click("Design")
  press(tab, "Keep this track")
  tab.click("Laying guide")
  expect chapters(tab) == ["Loop 1", "Loop 2"] and not tab.is_visible("Whole railway")
}

test "a siding takes up a few pieces of a kept loop, which the guide letters, in print too" {
  set_time_limit(3m)
  tab = open_kept_oval()
  kept = places(tab)
  draw(tab, siding)
  expect headline(tab) == "It fits!" and verdicts(tab) == ["Loop closed", "Branch laid"]
  (lifted, staying) = (counted(tab, "to take up"), places(tab, pieces: ".kept"))
  expect 1 <= lifted <= 4 and staying.size == kept.size - lifted and staying.all(it => kept.has(it))

  tab.click("Laying guide")
  letters: List<Text> = ["A", "B", "C", "D"]
  expect chapters(tab) == ["Take up", "Loop", "Branch"]
  expect tab.texts(css(".steps li b"))[..lifted] == letters[..lifted]
  expect tab.texts(css(".letter")) == letters[..lifted]
  first_lifted = kept.first_where(it => not staying.has(it)) else panic("one is lifted")
  expect first_lifted.ends_with(tab.attribute(css(":nth-child(1 of .old)"), "transform") else "?")

  tab.click("Step through")
  expect tab.texts(css("#current-step"))[0].starts_with("Take up A: 1 ")
  expect tab.texts(css(".letter.now")) == ["A"] and tab.count(css(".tag.down")) == 0
  for _ in 0..lifted { tab.click("Next") }
  expect tab.count(css(".letter.gone")) == lifted and tab.count(css(".tag.now")) > 0
  tab.set_printing(true)
  expect tab.is_visible(css(".letter", text: "A")) and tab.is_visible("Take up")
  tab.set_printing(false)

  tab.click("Design")
  press(tab, "Undo")
  expect places(tab) == kept and tally(tab) == "{kept.size} kept, 0 new, 0 to take up."
}

test "rubbing out a kept branch leaves the loop and its switch, and nothing to lay" {
  set_time_limit(3m)
  tab = open_kept_oval()
  draw(tab, siding)
  press(tab, "Keep this track")
  all = places(tab)
  expect tally(tab) == "{all.size} kept, 0 new, 0 to take up."

  rub_out(tab, 2000.0, 150.0)
  left = places(tab)
  expect verdicts(tab) == ["Loop closed"] and pieces_shown(tab, "switch") == 1
  expect left == all[..left.size] and notes(tab).is_empty()
  tab.click("Laying guide")
  expect chapters(tab) == ["Take up"] and tab.count(css(".steps li")) == all.size - left.size
  expect tab.count(css(".parts li")) == 0 and tab.is_visible("There's nothing to lay.")
}

test "a move leaves the kept pieces where they are, so the guide has them taken up" {
  set_time_limit(3m)
  tab = open_kept_oval()
  draw(tab, siding)
  press(tab, "Keep this track")
  (kept, before) = (places(tab), tab.stored(:local, "drawing"))
  tab.click("Move")
  expect tab.is_visible("Drag to slide it. Kept track has to be laid again.")
  there = curve([(1000.0, 800.0), (1100.0, 950.0)])
  draw(tab, there)
  expect headline(tab) == "It fits!" and verdicts(tab) == ["Loop closed", "Branch laid"]
  expect notes(tab) == ["Kept track gives way, because the drawing was moved."]
  expect tally(tab) == "0 kept, {places(tab).size} new, {kept.size} to take up."

  tab.click("Laying guide")
  expect chapters(tab) == ["Take up", "Loop", "Branch"] and tab.count(css(".old")) == kept.size
  expect kept[0].ends_with(tab.attribute(css(":nth-child(1 of .old)"), "transform") else "?")
  tab.click("Design")

  press(tab, "Undo")
  expect tab.stored(:local, "drawing") == before and places(tab, pieces: ".piece.kept") == kept
  press(tab, "Redo")
  tab.reload()
  settle()
  expect notes(tab) == ["Kept track gives way, because the drawing was moved."]

  tab.click("Move")
  draw(tab, there.reversed())
  expect notes(tab).is_empty() and places(tab, pieces: ".piece.kept") == kept
}

test "track that was kept after one move is back when a later move is reversed, even after a reload" {
  set_time_limit(120s)
  tab = open_bare_floor()
  draw_by(tab, [(50, 80), (150, 80)])
  tab.click("Move")
  draw_by(tab, [(50, 50), (70, 50)])
  press(tab, "Keep this track")
  draw_by(tab, [(50, 50), (50, 60)])
  expect tally(tab) == "0 kept, 5 new, 5 to take up."

  tab.reload()
  settle()
  tab.click("Move")
  draw_by(tab, [(50, 60), (50, 50)])
  expect tally(tab) == "5 kept, 0 new, 0 to take up." and notes(tab).is_empty()
}

test "the changes fit a phone" {
  set_time_limit(120s)
  tab = open_kept_oval()
  draw(tab, siding)
  tab.resize(360, 740)
  expect not tab.overflows_horizontally(css("html"))
  tab.click("Laying guide")
  expect not tab.overflows_horizontally(css("html"))
}
